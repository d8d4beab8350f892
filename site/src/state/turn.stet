// How a turn passes: the needle runs along a word or back to a pin, or else the time runs out.
import ../rules/game { Game }
import ../rules/tiling { Patch }
import ./animation { animate, ease, eased_share }
import ./play
import ./timer
import ./tracing { Slip }
import ./viewpoint

// This goes on counting from one game to the next, so that tasks can start afresh on any new turn.
pub var turns_begun = 0

// How far the needle has run along its course.
pub var stitches_sewn = 0.0

// The patches that the needle has left behind on this turn.
live passed = @stitches_sewn.ceil().to_int_clamped(0, tracing.course.size - 1)
pub live spent: List<Patch> = tracing.course[..@passed]

// Whether the needle is on its way.
pub live is_running = sew.running or @is_pulling
pub live is_pulling = pull.running

// Whether the turn can go ahead: the game is on, the needle is at rest, and nobody has paused.
pub live is_open = play.game.ending is none and not @is_running and not timer.is_paused
pub live takes_input = @is_open and not play.is_computers_turn and not timer.has_run_out
live may_pull = play.game.may_pull()

pub live offers_pull =
  @may_pull and not play.is_computers_turn and not @is_running and not timer.has_run_out

// Drops whatever was going on, and shows this game at the start of its turn.
pub fn set_out(take game: Game) {
  sew.stop()
  pull.stop()
  play.replace_game(game)
  viewpoint.reset()
  if play.game.turns.any(turn => turn.deed is :sewed(_)) {
    viewpoint.jump(play.game.needle, play.game.signs)
  }

  begin_turn()
}

fn begin_turn() {
  @turns_begun += 1
  @stitches_sewn = 0.0
  tracing.start_over()
  timer.wind()
}

pub fn sew_or_pull() {
  if tracing.is_aimed { pull() } else { sew() }
}

fn running_time(steps: Int) -> Duration { 700ms + 220ms * steps }

// The needle runs along the word while the quilt swings after it, and then the move is made.
pub action sew() {
  skip if running

  move = tracing.trace.finished_move() else {
    tracing.set_slip(tracing.used_word_traced else Slip.unfinished)
    return
  }

  tracing.set_slip(none)
  await animate(running_time(move.path.size), (from, to) => {
    @stitches_sewn = min(1.0, to * 1.3) * F64(move.path.size)
    viewpoint.swing(move.landing(), play.game.signs, eased_share(from, to))
  })

  play.make_move(move)
  begin_turn()
}

// However far it is to the pin, and however few frames there are, this is over within four seconds.
pub action pull() {
  skip if running

  tracing.set_slip(none)
  way = play.game.way_to_pin()
  time = min(running_time(way.size), 3s)
  await animate(time, (from, to) => {
    // The needle keeps a little ahead of the quilt, but stays in sight.
    swung = ease(to) * F64(way.size)
    @stitches_sewn = min(swung + min(0.3 * swung, 1.5), F64(way.size))
    viewpoint.haul(way, play.game.signs, from, to)
  }, longest_gap: time)

  play.make_pull()
  begin_turn()
}

// When time runs out, a whole word is sewn as it stands, an aimed pull is made, and anything less
// loses the turn.
task keep_time {
  run while @is_open and not play.is_computers_turn
  restart on @turns_begun

  await timer.count_down()
  if tracing.is_aimed or tracing.trace.finished_move() is not none { return sew_or_pull() }

  // This gap keeps one player's late keys and taps out of the other's word.
  await sleep(1200ms)
  play.lose_turn()
  begin_turn()
}
