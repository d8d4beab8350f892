// The game that's being played, and the word that's being traced in it.
import router
import ../rules/computer { Skill, reply }
import ../rules/game { Game }
import ../rules/shops { Shop }
import ../rules/tiling { Patch }
import ../rules/trace { Trace }
import ../rules/vocabulary { Letter }
import ./animation { animate, eased_share, prefers_stillness }
import ./preferences { Opponent, Preferences }
import ./timer
import ./viewpoint

// Why the last patch, letter or word was refused.
pub type Slip = not_adjoining | dead_end | no_such_word(Text) | unfinished

// This is none on the first screen, where the computer plays itself.
pub var opponent: Opponent? = none
var opener = Shop.noodles
pub var game = Game(new_seed(), @opener)
pub var trace = Trace(@game)
pub var slip: Slip? = none

// What's proved of the glimmer and of sewing needs a trace that was made for the present turn.
tested claim Set.of(@trace.moves) == Set.of(@game.moves())

// This goes on counting from one game to the next, so that tasks can start afresh on any new turn.
pub var turns_begun = 0

// How far the needle has run along the word.
pub var stitches_sewn = 0.0

// The needle's patch, and then those that have been traced.
pub live trail: List<Patch> = [@game.needle] + @trace.path
pub live is_sewing = sew.running
pub live is_demo = @opponent is none
pub live is_under_way = not @is_demo and @game.ending is none
live is_tracing = @game.ending is none and not @is_sewing and not timer.is_paused
pub live is_computers_turn = skill_of(@game.mover) is not none
pub live takes_input = @is_tracing and not @is_computers_turn and not timer.has_run_out

// The shop whose color the page is lit in.
pub live spotlight: Shop? = if @game.ending is some(ending) { ending.winner() } else { @game.mover }

// The patches that the needle has left behind on this turn, and on the one before.
live passed = @stitches_sewn.ceil().to_int_clamped(0, @trace.path.size)
pub live spent: List<Patch> = @trail[..@passed]
pub live relit = @game.turns.last()?.spent() else []

// An address such as ?quilt=7 always gives the same quilt.
fn new_seed() -> u32 {
  u32.wrap(router.query("quilt")?.to_int() else Random.below(1_000_000_000))
}

// How well the computer plays this shop, or none if a person does.
fn skill_of(shop: Shop) -> Skill? {
  rival = @opponent else return :master
  if shop == :tea { rival.skill } else { none }
}

pub fn start(preferences: Preferences) {
  @opponent = preferences.opponent
  timer.allow(1s * preferences.pace.seconds)
  begin_game(:noodles)
}

// Going first is an advantage, so the shops take it in turns.
pub fn play_again() { begin_game(@opener.rival()) }

pub fn leave() {
  @opponent = none
  begin_game(:noodles)
}

fn begin_game(first: Shop) {
  sew.stop()
  @opener = first
  @game = Game(new_seed(), first)
  viewpoint.reset()
  timer.resume()
  begin_turn()
}

pub fn add_patch(patch: Patch) {
  // A patch beside the needle starts the word again.
  if @trace.follow(@trace.path + [patch]) or @trace.follow([patch]) {
    @slip = none
  } else if patch.adjoins(@trace.path.last() else @game.needle) {
    @slip = :dead_end
  } else {
    @slip = :not_adjoining
  }
}

pub fn add_letter(letter: Letter) {
  typed = "{@trace.letters()}{Char(letter)}"
  @slip = if @trace.type_letter(letter) { none } else { :no_such_word(typed) }
}

pub fn switch_path() {
  @trace.switch_path()
  @slip = none
}

pub fn unpick_to(size: Size) {
  @trace.cut_to(size)
  @slip = none
}

pub fn unpick_one() { unpick_to(max(0, @trace.path.size - 1)) }

// The needle runs along the word while the quilt swings after it, and then the move is made.
pub action sew() {
  skip if running

  move = @trace.finished_move() else {
    @slip = :unfinished
    return
  }

  @slip = none
  await animate(700ms + 220ms * move.path.size, (from, to) => {
    @stitches_sewn = min(1.0, to * 1.3) * F64(move.path.size)
    viewpoint.swing(move.landing(), @game.signs, eased_share(from, to))
  })

  @game.play(move)
  begin_turn()
}

fn begin_turn() {
  @turns_begun += 1
  @trace = Trace(@game)
  @stitches_sewn = 0.0
  @slip = none
  timer.wind()
}

// When time runs out, a whole word is sewn as it stands, and anything less loses the turn.
task keep_time {
  run while @is_tracing and not @is_computers_turn
  restart on @turns_begun

  await timer.count_down()
  if @trace.finished_move() is not none { return sew() }

  // This gap keeps one player's late keys and taps out of the other's word.
  await sleep(1200ms)
  @game.pass()
  begin_turn()
}

task play_for_computer {
  run while @is_tracing and @is_computers_turn
  restart on @turns_begun

  if @is_demo and prefers_stillness() { return }

  skill = skill_of(@game.mover) else panic("it's the computer's turn")
  move = reply(@game, skill)
  await sleep(1100ms)
  for patch in move.path[@trace.path.size..] {
    add_patch(patch)
    await sleep(330ms)
  }

  sew()
}

task repeat_demo {
  run while @is_demo and @game.ending is not none

  await sleep(4s)
  play_again()
}

task pause_when_hidden {
  loop {
    await Window.wait_for(["visibilitychange"])
    if not Window.is_visible() and @is_under_way { timer.pause() }
  }
}
