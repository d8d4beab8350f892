// The one game that's kept in this browser, which is the one that was played in last.
import json { Json }
import storage
import ../rules/game { Game }
import ../rules/transcript { Transcript }
import ./preferences { Opponent, Pace }

pub data Snapshot is Json { transcript: Transcript, opponent: Opponent, pace: Pace, ms_left: Int }

// The game that this is a snapshot of, if one could have stood like that.
pub fn Snapshot.game(self) -> Game? {
  claim if result is some(game) {
    game.ending is none and game.has_todays_rules() and 0 <= @ms_left <= 1000 * @pace.seconds
  }

  game = try @transcript.replay(@opponent.skill)
  allowed = 1000 * @pace.seconds

  // The clock doesn't run on the computer's turn.
  least = if game.mover == :tea and @opponent.skill is not none { allowed } else { 0 }
  if least <= @ms_left <= allowed { game } else { none }
}

// Each time that a person plays, their tab draws a new stamp. So a tab can tell whether anyone has
// played elsewhere since. A game is known by its first stamp, in whichever tab it goes on.
data Kept { snapshot: Snapshot, stamp: Int, first_stamp: Int? = none }
Kept is Json { is_saved = true }

// A game that was kept without its first stamp goes by the one that it was found with.
fn Kept.game_id(self) -> Int { @first_stamp else @stamp }

const key = "game"

live saved = storage.slot<Kept?>(key, none, shows_notice: false)

// This tab's stamp. Until someone plays here, it has only the one that its game came back with.
type Stamp = drawn(Int) | adopted(Int)
var stamp: Stamp? = none

// This is none until this tab's game has been kept.
var game_id: Int? = none

fn read() -> Kept? {
  // A tab that was frozen hasn't heard the others' saves.
  @saved.read_again()
  @saved.value
}

pub fn find() -> Snapshot? { read()?.snapshot }

// This tab's game, if it's the kept one and another tab saved it.
pub fn find_from_elsewhere() -> Snapshot? {
  kept = try read()
  if kept.game_id() == @game_id and @stamp != Stamp.drawn(kept.stamp) {
    kept.snapshot
  } else {
    none
  }
}

// This tab has brought back the game that it found.
pub fn adopt() {
  @stamp = @saved.value.map(kept => Stamp.adopted(kept.stamp))
  @game_id = @saved.value?.game_id()
}

// This tab has begun a game of its own.
pub fn begin() {
  @stamp = none
  @game_id = none
}

// A person has played in this tab, so its game replaces any other.
pub fn keep(snapshot: Snapshot) {
  drawn = Random.below(1 << 48)
  @stamp = :drawn(drawn)
  @game_id = @game_id else drawn
  save(snapshot, drawn)
}

// A person has played this tab's game to its end, so it's forgotten, whichever tab saved it last.
pub fn finish() {
  if read() is some(kept) and kept.game_id() == @game_id { erase() }
}

// This tab's game has moved on by itself, or is over. That never displaces another tab's.
pub fn update(latest: Snapshot?) {
  some(:drawn(drawn)) = @stamp else return
  if not is_latest() { return }
  if latest is some(snapshot) { save(snapshot, drawn) } else { erase() }
}

// Forgets this tab's game, but not what has been played in another since.
pub fn forget() {
  if is_latest() { erase() }
}

// Whether this tab's game is kept, and nobody has played in another tab since it got its stamp.
pub fn is_latest() -> Bool {
  @stamp is some(:drawn(own) | :adopted(own)) and read()?.stamp == own
}

fn save(snapshot: Snapshot, drawn: Int) {
  @saved.set(Kept { snapshot, stamp: drawn, first_stamp: @game_id })

  // Bringing back an older snapshot would undo all that has happened since.
  if @saved.has_failed { erase() }
}

fn erase() { _ = Storage.set(:local, key, none) }
