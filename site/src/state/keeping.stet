// The game that's kept in this browser.
import json { Json }
import storage
import ../rules/game { Game }
import ../rules/transcript { Transcript }
import ./preferences { Opponent, Pace }

pub data Snapshot is Json { transcript: Transcript, opponent: Opponent, pace: Pace, ms_left: Int }

// The game that this is a snapshot of, if one could have stood like that.
pub fn Snapshot.game(self) -> Game? {
  claim if result is some(game) {
    game.ending is none and 0 <= @ms_left <= 1000 * @pace.seconds
  }

  game = try @transcript.replay(@opponent.skill)
  allowed = 1000 * @pace.seconds

  // The clock doesn't run on the computer's turn.
  least = if game.mover == :tea and @opponent.skill is not none { allowed } else { 0 }
  if least <= @ms_left <= allowed { game } else { none }
}

const key = "game"

live saved = storage.slot<Snapshot?>(key, none, shows_notice: false)

pub fn find() -> Snapshot? { @saved.value }

pub fn keep(snapshot: Snapshot) {
  @saved.set(snapshot)

  // Bringing back an older snapshot would undo all that has happened since.
  if @saved.has_failed { forget() }
}

pub fn forget() { _ = Storage.set(:local, key, none) }
