// The one game that's kept in this browser, which is the one that was played in last.
import json { Json }
import storage
import ../rules/game { Game }
import ../rules/transcript { Transcript }
import ./preferences { Opponent, Pace }

pub data Snapshot is Json { transcript: Transcript, opponent: Opponent, pace: Pace, ms_left: Int }

// The game that this is a snapshot of, if one could have stood like that.
pub fn Snapshot.game(self) -> Game? {
  claim if result is some(game) {
    game.ending is none and game.repeats != :allowed and 0 <= @ms_left <= 1000 * @pace.seconds
  }

  game = try @transcript.replay(@opponent.skill)
  allowed = 1000 * @pace.seconds

  // The clock doesn't run on the computer's turn.
  least = if game.mover == :tea and @opponent.skill is not none { allowed } else { 0 }
  if least <= @ms_left <= allowed { game } else { none }
}

// Each time that a person plays, their tab draws a new stamp. So a tab can tell whether anyone has
// played elsewhere since.
data Kept { snapshot: Snapshot, stamp: Int }
Kept is Json { is_saved = true }

const key = "game"

live saved = storage.slot<Kept?>(key, none, shows_notice: false)

// This tab's stamp. Until someone plays here, it has only the one that its game came back with.
type Stamp = drawn(Int) | adopted(Int)
var stamp: Stamp? = none

pub fn find() -> Snapshot? { @saved.value?.snapshot }

// This tab has brought back the game that it found.
pub fn adopt() { @stamp = @saved.value.map(kept => Stamp.adopted(kept.stamp)) }

// A person has played in this tab, so its game replaces any other.
pub fn keep(snapshot: Snapshot) {
  drawn = Random.below(1 << 48)
  @stamp = :drawn(drawn)
  save(Kept { snapshot, stamp: drawn })
}

// This tab's game has moved on by itself, or is over. That never displaces another tab's.
pub fn update(latest: Snapshot?) {
  some(:drawn(drawn)) = @stamp else return
  if not is_kept(drawn) { return }
  if latest is some(snapshot) { save(Kept { snapshot, stamp: drawn }) } else { erase() }
}

// Forgets this tab's game, but not what has been played in another since.
pub fn forget() {
  if @stamp is some(:drawn(own) | :adopted(own)) and is_kept(own) { erase() }
}

fn is_kept(own: Int) -> Bool {
  // A tab that was frozen hasn't heard the others' saves.
  @saved.read_again()
  @saved.value?.stamp == own
}

fn save(take kept: Kept) {
  @saved.set(kept)

  // Bringing back an older snapshot would undo all that has happened since.
  if @saved.has_failed { erase() }
}

fn erase() { _ = Storage.set(:local, key, none) }
