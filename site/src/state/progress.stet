// What a reload would bring back of this tab's game, and telling the browser when that changes.
import ../rules/game { Game }
import ../rules/transcript { Transcript }
import ./keeping { Snapshot }
import ./play
import ./timer
import ./tracing
import ./turn

// A turn is settled as soon as it's made or its time is up, though it takes a while to pass.
live is_settled = turn.is_running or timer.has_run_out

// These are none once the game is over. The clock moves far more often than the transcript changes.
live transcript = settled_transcript()
pub live snapshot = take_snapshot()

// The game as it will be once a settled turn has passed.
pub fn settled_game() -> Game {
  var settled = copy play.game
  match tracing.trace.finished_move() {
    some(move) if @is_settled => settled.play(move) catch _ {
      panic("the game accepts a whole word")
    }
    none if tracing.is_aimed and @is_settled => settled.pull() catch _ {
      panic("an aimed pull is allowed")
    }
    none if timer.has_run_out => settled.pass()
    else => {}
  }

  settled
}

fn settled_transcript() -> Transcript? {
  settled = settled_game()
  if settled.ending is none { Transcript(settled) } else { none }
}

fn take_snapshot() -> Snapshot? {
  written = try @transcript

  // Only a turn that hasn't begun yet has all of its time.
  left = if written.turns.size > play.game.turns.size { timer.allowed } else { timer.surely_left }
  Snapshot { opponent: try play.opponent, transcript: written, pace: play.pace, ms_left: left.ms() }
}

// Call this after each thing that a person does, since that's what makes this the kept game.
pub fn note_play() {
  if play.is_under_way { keeping.person_played(@snapshot) }
}

task keep_up_to_date {
  run while not play.is_demo
  restart on @snapshot

  keeping.game_moved_on(@snapshot)
}
