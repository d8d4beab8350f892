// The game that's being played, and the word that's being traced or the pull that's aimed in it.
import router
import ../rules/computer { Skill, chooses_to_pull, reply }
import ../rules/game { Game }
import ../rules/shops { Shop }
import ../rules/tiling { Patch }
import ../rules/trace { Trace, used_word_along, used_word_beginning }
import ../rules/vocabulary { Letter }
import ./animation { animate, ease, eased_share, prefers_stillness }
import ./preferences { Opponent, Pace }
import ./timer
import ./viewpoint

// Why the last patch, letter or word was refused.
pub type Slip = not_adjoining | dead_end | no_such_word(Text) | used_up(Text) | unfinished

// This is none on the first screen, where the computer plays itself.
pub var opponent: Opponent? = none
pub var pace = Pace.steady
pub var game = Game(new_seed(), :noodles)
pub var trace = Trace(@game)
pub var is_aimed = false
pub var slip: Slip? = none

// What's proved of the glimmer and of sewing needs a trace that was made for the present turn.
tested claim Set.of(@trace.moves) == Set.of(@game.moves())

// A rule is missing only while an older game is played back, and never on the page.
tested claim @game.has_todays_rules()

// A pull is aimed only while it's allowed, and never together with a word.
tested claim if @is_aimed { @game.may_pull() and @trace.path.is_empty() }

// This goes on counting from one game to the next, so that tasks can start afresh on any new turn.
pub var turns_begun = 0

// How far the needle has run along its course.
pub var stitches_sewn = 0.0

// The needle's patch, and then those that have been traced.
pub live trail: List<Patch> = [@game.needle] + @trace.path

// What the needle would run along, from its own patch on.
pub live course: List<Patch> = if @is_aimed { [@game.needle] + @game.way_to_pin() } else { @trail }

// A used word can be traced on the way to a longer one, but it can't be sewn.
pub live used_word_traced: Slip? = if @game.is_used_up(@trace.letters()) {
  :used_up(@trace.letters())
} else {
  none
}

// Whether there's anything to unpick.
pub live has_begun = @is_aimed or not @trace.path.is_empty()

// Whether the needle is on its way.
pub live is_running = sew.running or @is_pulling
pub live is_pulling = pull.running

pub live is_demo = @opponent is none
pub live is_under_way = not @is_demo and @game.ending is none

// Whether the mover's clock or the computer may go ahead with this turn.
live is_open = @game.ending is none and not @is_running and not timer.is_paused
pub live is_computers_turn = skill_of(@game.mover) is not none
pub live takes_input = @is_open and not @is_computers_turn and not timer.has_run_out
live may_pull = @game.may_pull()

pub live offers_pull =
  @may_pull and not @is_computers_turn and not @is_running and not timer.has_run_out

// The shop whose color the page is lit in.
pub live spotlight: Shop? = if @game.ending is some(ending) { ending.winner() } else { @game.mover }

// Where the whole word or the aimed pull would leave the needle.
pub live landing: Patch? = if @is_aimed {
  @course.last()
} else {
  @trace.finished_move()?.landing()
}

// The patches that the needle has left behind on this turn, and on the one before.
live passed = @stitches_sewn.ceil().to_int_clamped(0, @course.size - 1)
pub live spent: List<Patch> = @course[..@passed]
pub live relit = @game.turns.last()?.spent() else []

// An address such as ?quilt=7 always gives the same quilt.
pub fn asked_for() -> Int? { router.query("quilt")?.to_int() }
pub fn new_seed() -> u32 { u32.wrap(asked_for() else Random.below(1_000_000_000)) }

// How well the computer plays this shop, or none if a person does.
fn skill_of(shop: Shop) -> Skill? {
  rival = @opponent else return :master
  if shop == :tea { rival.skill } else { none }
}

pub fn set_terms(rival: Opponent, chosen: Pace) {
  @opponent = rival
  @pace = chosen
  timer.allow(1s * chosen.seconds)
}

pub fn begin_demo() { @opponent = none }

// Drops whatever was going on, and shows this game at the start of its turn.
pub fn set_out(take game: Game) {
  sew.stop()
  pull.stop()
  @game = game
  viewpoint.reset()
  if @game.turns.any(turn => turn.deed is :sewed(_)) { viewpoint.jump(@game.needle, @game.signs) }
  begin_turn()
}

// A letter that's traced calls off an aimed pull, and one that's refused doesn't.
pub fn add_patch(patch: Patch) {
  @slip = follow_to(patch)
  if @slip is none { @is_aimed = false }
}

pub fn add_letter(letter: Letter) {
  @slip = type_on(letter)
  if @slip is none { @is_aimed = false }
}

// These two trace one more letter, or else return the reason why not.
fn follow_to(patch: Patch) -> Slip? {
  // A patch beside the needle starts the word again.
  paths: List<List<Patch>> = [@trace.path + [patch], [patch]]
  for path in paths {
    if @trace.follow(path) { return none }
    if used_word_along(@game, path) is some(word) { return :used_up(word) }
  }

  if patch.adjoins(@trace.path.last() else @game.needle) { :dead_end } else { :not_adjoining }
}

fn type_on(letter: Letter) -> Slip? {
  typed = "{@trace.letters()}{Char(letter)}"
  if @trace.type_letter(letter) { return none }
  if used_word_beginning(@game, typed) is some(word) {
    :used_up(word)
  } else {
    :no_such_word(typed)
  }
}

pub fn switch_path() {
  @trace.switch_path()
  @slip = none
}

pub fn unpick_to(size: Size) {
  @trace.cut_to(size)
  @is_aimed = false
  @slip = none
}

pub fn unpick_one() { unpick_to(max(0, @trace.path.size - 1)) }

pub fn aim() {
  @trace.cut_to(0)
  @is_aimed = true
  @slip = none
}

pub fn sew_or_pull() {
  if @is_aimed { pull() } else { sew() }
}

fn running_time(steps: Int) -> Duration { 700ms + 220ms * steps }

// The needle runs along the word while the quilt swings after it, and then the move is made.
pub action sew() {
  skip if running

  move = @trace.finished_move() else {
    @slip = @used_word_traced else Slip.unfinished
    return
  }

  @slip = none
  await animate(running_time(move.path.size), (from, to) => {
    @stitches_sewn = min(1.0, to * 1.3) * F64(move.path.size)
    viewpoint.swing(move.landing(), @game.signs, eased_share(from, to))
  })

  @game.play(move)
  begin_turn()
}

// However far it is to the pin, and however few frames there are, this is over within four seconds.
action pull() {
  skip if running

  @slip = none
  way = @game.way_to_pin()
  time = min(running_time(way.size), 3s)
  await animate(time, (from, to) => {
    // The needle keeps a little ahead of the quilt, but stays in sight.
    swung = ease(to) * F64(way.size)
    @stitches_sewn = min(swung + min(0.3 * swung, 1.5), F64(way.size))
    viewpoint.haul(way, @game.signs, from, to)
  }, longest_gap: time)

  @game.pull()
  begin_turn()
}

fn begin_turn() {
  @turns_begun += 1
  @trace = Trace(@game)
  @is_aimed = false
  @stitches_sewn = 0.0
  @slip = none
  timer.wind()
}

// When time runs out, a whole word is sewn as it stands, an aimed pull is made, and anything less
// loses the turn.
task keep_time {
  run while @is_open and not @is_computers_turn
  restart on @turns_begun

  await timer.count_down()
  if @is_aimed or @trace.finished_move() is not none { return sew_or_pull() }

  // This gap keeps one player's late keys and taps out of the other's word.
  await sleep(1200ms)
  @game.pass()
  begin_turn()
}

task play_for_computer {
  run while @is_open and @is_computers_turn
  restart on @turns_begun

  if @is_demo and prefers_stillness() { return }

  skill = skill_of(@game.mover) else panic("it's the computer's turn")
  if chooses_to_pull(@game, skill) {
    await sleep(1100ms)
    aim()
    await sleep(1500ms)
    return pull()
  }

  move = reply(@game, skill)
  await sleep(1100ms)
  for patch in move.path[@trace.path.size..] {
    add_patch(patch)
    await sleep(330ms)
  }

  sew()
}
