// The one game that's kept in this browser, and when this tab may replace or erase it.
//
// It's the game that a person played in last. So playing replaces any other, and nothing else that
// happens in a tab undoes what has been played in another since.
import json { Json }
import storage
import ../rules/game { Game }
import ../rules/transcript { Transcript }
import ./preferences { Opponent, Pace }

pub data Snapshot is Json { transcript: Transcript, opponent: Opponent, pace: Pace, ms_left: Int }

// The game that this is a snapshot of, if one could have stood like that.
pub fn Snapshot.game(self) -> Game? {
  claim if result is some(game) {
    game.ending is none and game.has_todays_rules() and 0 <= @ms_left <= 1000 * @pace.seconds
  }

  game = try @transcript.replay(@opponent.skill)
  allowed = 1000 * @pace.seconds

  // The clock doesn't run on the computer's turn.
  least = if game.mover == :tea and @opponent.skill is not none { allowed } else { 0 }
  if least <= @ms_left <= allowed { game } else { none }
}

// Each time that a person plays, their tab draws a new stamp. So a tab can tell whether anyone has
// played elsewhere since. A game is known by its first stamp, in whichever tab it goes on.
pub data Kept { snapshot: Snapshot, stamp: Int, first_stamp: Int? = none }
Kept is Json { is_saved = true }

// A game that was kept without its first stamp goes by the one that it was found with.
fn Kept.known_by(self) -> Int { @first_stamp else @stamp }

const key = "game"

live saved = storage.slot<Kept?>(key, none, shows_notice: false)

// The stamps that this tab's game was last kept or brought back with, if it has been either.
data Stamps { stamp: Int, first_stamp: Int, was_drawn_here: Bool }
var own_stamps: Stamps? = none

// What the kept game is to this tab. Unless it's another game, this says where a person last played
// it: in this tab, in another before this one brought it back, or in another since.
pub type Standing = another_game | played_here | played_before | played_elsewhere_since

pub fn standing_of(kept: Kept) -> Standing {
  own = @own_stamps else return :another_game
  if kept.known_by() != own.first_stamp { return :another_game }
  if kept.stamp != own.stamp { return :played_elsewhere_since }
  if own.was_drawn_here { :played_here } else { :played_before }
}

fn standing() -> Standing { read().map(kept => standing_of(kept)) else :another_game }

pub fn read() -> Kept? {
  // A tab that was frozen hasn't heard the others' saves.
  @saved.read_again()
  @saved.value
}

// The rest of the page says what has happened in this tab, and these decide what that does to the
// kept game. `latest` is this tab's game as it now stands, or none if it's over.

pub fn game_begun() { @own_stamps = none }

pub fn game_brought_back(kept: Kept) {
  @own_stamps = Stamps { stamp: kept.stamp, first_stamp: kept.known_by(), was_drawn_here: false }
}

// This replaces any game at all. But finishing one erases only that game, whichever tab saved it
// last.
pub fn person_played(latest: Snapshot?) {
  if latest is some(snapshot) {
    stamp = Random.below(1 << 48)
    first_stamp = @own_stamps?.first_stamp else stamp
    @own_stamps = Stamps { stamp, first_stamp, was_drawn_here: true }
    save(snapshot)
  } else if standing() != :another_game {
    erase()
  }
}

pub fn person_left() {
  if standing() is :played_here | :played_before { erase() }
}

// The clock, the computer or a pause has changed this tab's game.
pub fn game_moved_on(latest: Snapshot?) {
  if standing() != :played_here { return }
  if latest is some(snapshot) { save(snapshot) } else { erase() }
}

fn save(snapshot: Snapshot) {
  own = @own_stamps else panic("only a tab that has been played in saves")
  @saved.set(Kept { snapshot, stamp: own.stamp, first_stamp: own.first_stamp })

  // Bringing back an older snapshot would undo all that has happened since.
  if @saved.has_failed { erase() }
}

fn erase() { _ = Storage.set(:local, key, none) }
