// The game that's being played, and the word that's being traced in it.
import router
import ../rules/computer { Skill, reply }
import ../rules/game { Game }
import ../rules/shops { Shop }
import ../rules/tiling { Patch }
import ../rules/trace { Trace }
import ../rules/transcript { Transcript }
import ../rules/vocabulary { Letter }
import ./animation { animate, eased_share, prefers_stillness }
import ./keeping { Snapshot }
import ./preferences { Opponent, Pace, Preferences }
import ./timer
import ./viewpoint

// Why the last patch, letter or word was refused.
pub type Slip = not_adjoining | dead_end | no_such_word(Text) | unfinished

// This is none on the first screen, where the computer plays itself.
pub var opponent: Opponent? = none
var pace = Pace.steady
var opener = Shop.noodles
var turns_before_pulls: Size = 0
pub var game = Game(new_seed(), @opener)
pub var trace = Trace(@game)
pub var slip: Slip? = none

// What's proved of the glimmer and of sewing needs a trace that was made for the present turn.
tested claim Set.of(@trace.moves) == Set.of(@game.moves())

// This goes on counting from one game to the next, so that tasks can start afresh on any new turn.
pub var turns_begun = 0

// How far the needle has run along the word.
pub var stitches_sewn = 0.0

// The needle's patch, and then those that have been traced.
pub live trail: List<Patch> = [@game.needle] + @trace.path
pub live is_sewing = sew.running
pub live is_demo = @opponent is none
pub live is_under_way = not @is_demo and @game.ending is none
live is_tracing = @game.ending is none and not @is_sewing and not timer.is_paused
pub live is_computers_turn = skill_of(@game.mover) is not none
pub live takes_input = @is_tracing and not @is_computers_turn and not timer.has_run_out

// The shop whose color the page is lit in.
pub live spotlight: Shop? = if @game.ending is some(ending) { ending.winner() } else { @game.mover }

// The patches that the needle has left behind on this turn, and on the one before.
live passed = @stitches_sewn.ceil().to_int_clamped(0, @trace.path.size)
pub live spent: List<Patch> = @trail[..@passed]
pub live relit = @game.turns.last()?.spent() else []

// What a reload would bring back. The clock moves far more often than the transcript changes.
live transcript = settled_transcript()
live snapshot = take_snapshot()

// A turn is settled as soon as its word is sewn or its time is up, though it takes a while to pass.
fn settled_transcript() -> Transcript? {
  var settled = copy @game
  match @trace.finished_move() {
    some(move) if @is_sewing or timer.has_run_out => settled.play(move) catch _ {
      panic("the game accepts a whole word")
    }
    none if timer.has_run_out => settled.pass()
    else => {}
  }

  if settled.ending is none {
    Transcript(settled, turns_before_pulls: @turns_before_pulls)
  } else {
    none
  }
}

fn take_snapshot() -> Snapshot? {
  left = if @is_sewing or timer.has_run_out { timer.allowed } else { timer.surely_left }
  Snapshot { opponent: try @opponent, transcript: try @transcript, pace: @pace, ms_left: left.ms() }
}

// An address such as ?quilt=7 always gives the same quilt.
fn asked_for() -> Int? { router.query("quilt")?.to_int() }
fn new_seed() -> u32 { u32.wrap(asked_for() else Random.below(1_000_000_000)) }

// How well the computer plays this shop, or none if a person does.
fn skill_of(shop: Shop) -> Skill? {
  rival = @opponent else return :master
  if shop == :tea { rival.skill } else { none }
}

fn set_terms(rival: Opponent, chosen: Pace) {
  @opponent = rival
  @pace = chosen
  timer.allow(1s * chosen.seconds)
}

pub fn start(preferences: Preferences) {
  set_terms(preferences.opponent, preferences.pace)
  begin_game(:noodles)
}

// Going first is an advantage, so the shops take it in turns.
pub fn play_again() { begin_game(@opener.rival()) }

pub fn leave() {
  keeping.forget()
  @opponent = none
  begin_game(:noodles)
}

fn begin_game(first: Shop) {
  sew.stop()
  @opener = first
  @turns_before_pulls = 0
  @game = Game(new_seed(), first)
  viewpoint.reset()
  begin_turn()
  resume()
}

pub fn resume() {
  timer.resume()
  keep_game()
}

// Only what a person does makes this the kept game, and not what the clock or the computer does.
fn keep_game() {
  if @snapshot is some(snapshot) { keeping.keep(snapshot) }
}

// Each try at tracing or sewing ends here, with the reason if it was refused.
fn answer(refusal: Slip?) {
  @slip = refusal
  if not @is_computers_turn and not timer.has_run_out { keep_game() }
}

pub fn add_patch(patch: Patch) {
  // A patch beside the needle starts the word again.
  if @trace.follow(@trace.path + [patch]) or @trace.follow([patch]) {
    answer(none)
  } else if patch.adjoins(@trace.path.last() else @game.needle) {
    answer(:dead_end)
  } else {
    answer(:not_adjoining)
  }
}

pub fn add_letter(letter: Letter) {
  typed = "{@trace.letters()}{Char(letter)}"
  answer(if @trace.type_letter(letter) { none } else { :no_such_word(typed) })
}

pub fn switch_path() {
  @trace.switch_path()
  answer(none)
}

pub fn unpick_to(size: Size) {
  @trace.cut_to(size)
  answer(none)
}

pub fn unpick_one() { unpick_to(max(0, @trace.path.size - 1)) }

// The needle runs along the word while the quilt swings after it, and then the move is made.
pub action sew() {
  skip if running

  move = @trace.finished_move() else {
    answer(:unfinished)
    return
  }

  answer(none)
  await animate(700ms + 220ms * move.path.size, (from, to) => {
    @stitches_sewn = min(1.0, to * 1.3) * F64(move.path.size)
    viewpoint.swing(move.landing(), @game.signs, eased_share(from, to))
  })

  @game.play(move)
  begin_turn()
}

fn begin_turn() {
  @turns_begun += 1
  @trace = Trace(@game)
  @stitches_sewn = 0.0
  @slip = none
  timer.wind()
}

task bring_back {
  kept = keeping.find() else return

  // Several numbers can give the same quilt, so this goes by the one that the address has given.
  if asked_for() is not none and kept.transcript.seed != @game.quilt.seed { return }
  @game = kept.game() else return
  keeping.adopt()
  @opener = kept.transcript.opener
  @turns_before_pulls = kept.transcript.turns_before_pulls
  set_terms(kept.opponent, kept.pace)
  if @game.turns.any(turn => turn.deed is :sewed(_)) { viewpoint.jump(@game.needle, @game.signs) }
  begin_turn()
  timer.pause_at(1ms * kept.ms_left)
}

task update_kept_game {
  run while not @is_demo
  restart on @snapshot

  keeping.update(@snapshot)
}

// When time runs out, a whole word is sewn as it stands, and anything less loses the turn.
task keep_time {
  run while @is_tracing and not @is_computers_turn
  restart on @turns_begun

  await timer.count_down()
  if @trace.finished_move() is not none { return sew() }

  // This gap keeps one player's late keys and taps out of the other's word.
  await sleep(1200ms)
  @game.pass()
  begin_turn()
}

task play_for_computer {
  run while @is_tracing and @is_computers_turn
  restart on @turns_begun

  if @is_demo and prefers_stillness() { return }

  skill = skill_of(@game.mover) else panic("it's the computer's turn")
  move = reply(@game, skill)
  await sleep(1100ms)
  for patch in move.path[@trace.path.size..] {
    add_patch(patch)
    await sleep(330ms)
  }

  sew()
}

task repeat_demo {
  run while @is_demo and @game.ending is not none

  await sleep(4s)
  play_again()
}

task pause_when_hidden {
  loop {
    await Window.wait_for(["visibilitychange"])
    if not Window.is_visible() and @is_under_way { timer.pause() }
  }
}
