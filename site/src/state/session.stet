// Which game this tab shows: starting one, leaving it, bringing one back and catching up with it.
import ../rules/game { Game }
import ../rules/shops { Shop }
import ../rules/transcript { Transcript }
import ./keeping { Kept }
import ./play
import ./preferences { Preferences }
import ./progress
import ./timer
import ./turn

// Whether the game has caught up with another tab during this pause.
pub var has_caught_up = false

pub fn start(preferences: Preferences) {
  play.set_terms(preferences.opponent, preferences.pace)
  begin_game(:noodles)
}

// Going first is an advantage, so the shops take it in turns.
pub fn play_again() { begin_game(play.game.opener().rival()) }

pub fn leave() {
  keeping.person_left()
  show_first_screen()
}

fn show_first_screen() {
  play.begin_demo()
  begin_game(:noodles)
}

fn begin_game(opener: Shop) {
  keeping.game_begun()
  turn.set_out(Game(play.new_seed(), opener))
  go_on()
}

// Shows the kept game, paused. `game` is what it plays back to.
fn bring_back(kept: Kept, take game: Game) {
  keeping.game_brought_back(kept)
  play.set_terms(kept.snapshot.opponent, kept.snapshot.pace)
  turn.set_out(game)
  timer.pause_at(1ms * kept.snapshot.ms_left)
}

fn go_on() {
  @has_caught_up = false
  timer.resume()
  progress.note_play()
}

// What has become of this tab's game in another tab.
type News = nothing | clock_ran(Kept, Game) | played_on(Kept, Game)

pub fn resume() {
  match take news_from_elsewhere() {
    :nothing => go_on()

    // The other tab's clock may still be running, so stopping for that alone would never end.
    :clock_ran(kept, game) => {
      bring_back(kept, game)
      go_on()
    }

    // It stays paused, so that a person can see where it stands.
    :played_on(kept, game) => {
      bring_back(kept, game)
      @has_caught_up = true
    }
  }
}

fn news_from_elsewhere() -> News {
  kept = keeping.read() else return :nothing
  standing = keeping.standing_of(kept)
  if standing is :another_game | :played_here { return :nothing }

  // If this tab is the one that's ahead, following the other would take back a turn.
  (turns, own_turns) = (kept.snapshot.transcript.turns, Transcript(progress.settled_game()).turns)
  if turns.size < own_turns.size and turns == own_turns[..turns.size] { return :nothing }

  is_played_on = standing == :played_elsewhere_since or turns.size != play.game.turns.size
  if not is_played_on and kept.snapshot == progress.snapshot { return :nothing }
  game = kept.snapshot.game() else return :nothing
  if is_played_on { :played_on(kept, game) } else { :clock_ran(kept, game) }
}

// Back and Forward may return to the page as it was left, and then it opens all over again.
task open_page {
  loop {
    open_kept_game()
    await Window.wait_for(["pagehide"])
    await Window.wait_for(["pageshow"])
    show_first_screen()
  }
}

fn open_kept_game() {
  kept = keeping.read() else return

  // Several numbers can give the same quilt, so this goes by the one that the address has given.
  is_wanted = play.asked_for() is none or kept.snapshot.transcript.seed == play.game.quilt.seed
  if is_wanted and kept.snapshot.game() is some(game) { bring_back(kept, game) }
}

task pause_when_hidden {
  loop {
    await Window.wait_for(["visibilitychange"])
    if not Window.is_visible() and play.is_under_way { timer.pause() }
  }
}
