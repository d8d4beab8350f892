// Steps and questions for the page's tests. They go by what's drawn, as a person would.
import json
import test_tabs { BrowserTab, becomes_true, css, open_blank_tab, open_tab, wait }
import ./rules/game { Game }
import ./rules/transcript { Transcript }
import ./state/keeping { Snapshot }
import ./state/preferences { Pace }
import ./views/alphabet { tube_for }

// Sound needs Chromium, which is slower than the simulated browser.
const muted = `{"is_muted":true}`

pub fn open_game(rival: Str = "A friend", is_muted: Bool = true, seed: Int = 7) -> BrowserTab {
  tab = open_tab("/?quilt={seed}")
  tab.set_frame_rate(4)
  if is_muted { tab.store(:local, "preferences", muted) }
  if tab.is_visible("Resume") { tab.click("Leave this game") }
  tab.click(css("button", showing: rival))
  tab.click("Play")
  tab
}

// Opens a tab in a browser that has kept this text as its game.
pub fn open_kept(
  kept: Str,
  address: Str = "/",
  preferences: Str = muted,
  browser: Str = "tab",
) -> BrowserTab {
  tab = open_blank_tab(browser: browser)
  load_kept(tab, kept, address, preferences)
  tab
}

// The same, for a blank tab whose device has been set up first.
pub fn load_kept(tab: BrowserTab, kept: Str, address: Str = "/", preferences: Str = muted) {
  tab.store(:local, "preferences", preferences)
  tab.store(:local, "game", kept)
  tab.visit(address)
  tab.set_frame_rate(4)
}

// Opens one more tab on whichever game is kept, and resumes it.
pub fn resume_in_new_tab(address: Str = "/") -> BrowserTab {
  tab = open_tab(address)
  tab.set_frame_rate(4)
  tab.click("Resume")
  tab
}

pub fn reload_and_resume(tab: BrowserTab) {
  tab.reload()
  tab.click("Resume")
}

pub fn kept_text(tab: BrowserTab) -> Text {
  tab.stored(:local, "game") else panic("a game is kept")
}

// A game on quilt 7 whose every word has gone as far out as it could.
pub fn wandered(turns: Int) -> Game {
  var game = Game(7, :noodles)
  for _ in 0..turns {
    game.play(game.moves().max_by(move => move.landing().depth()) else panic("there's a move"))
  }

  game
}

// What the browser would keep of this game between friends.
pub fn as_kept(game: Game, pace: Pace, ms_left: Int) -> Text {
  snapshot = Snapshot { transcript: Transcript(game), opponent: :friend, pace, ms_left }
  versioned = json.encode(snapshot).replace(`"seed"`, `"stet_version":3,"seed"`)
  `{"stamp":1,"snapshot":` + versioned + `}`
}

pub fn quilt() -> Text { css(".board svg:last-of-type") }

// Where an element stands. Its transform begins "translate(X Y)".
pub fn position_of(tab: BrowserTab, selector: Str) -> (F64, F64) {
  transform = tab.attribute(css(selector), "transform") else panic("it has no transform")
  (x, y) = transform.replace("translate(", "").cut(')').0.cut(' ')
  (x.to_float() else panic("x isn't a number"), y?.to_float() else panic("y isn't a number"))
}

pub fn position_of_patch(tab: BrowserTab, name: Str) -> (F64, F64) {
  position_of(tab, "[data-patch='{name}'] .letter")
}

pub fn point_at_patch(tab: BrowserTab, name: Str) {
  (x, y) = position_of_patch(tab, name)
  tab.point_at(quilt(), x, y)
}

pub fn click_patch(tab: BrowserTab, name: Str) {
  point_at_patch(tab, name)
  tab.pointer_down()
  tab.pointer_up()
}

pub fn type_letters(tab: BrowserTab, letters: Str) {
  for letter in letters.lower_ascii().chars { tab.press("{letter}") }
}

// Types the first of the glimmering letters, if there are any.
pub fn follow_glimmer(tab: BrowserTab) { type_letters(tab, glimmering(tab).first_bytes(1)) }

pub fn sew(tab: BrowserTab, letters: Str) {
  type_letters(tab, letters)
  sew_traced(tab)
}

// Presses Enter, and waits until the needle has run along the word.
pub fn sew_traced(tab: BrowserTab) {
  tab.press("enter")
  expect becomes_true(4s, () => text_of(tab, ".word") == "")
}

// Once the clock has run out, the page waits this long before the next turn begins.
pub const gap_after_lost_turn = 1200ms

// How long it takes to lose a turn.
pub fn lost_turn(clock: Duration = 25s) -> Duration { clock + gap_after_lost_turn }

// Aims a pull, makes it, and waits for as long as the needle may take.
pub fn pull(tab: BrowserTab) {
  tab.press("left")
  tab.press("enter")
  expect text_of(tab, ".advice") == "Pulling back…"
  expect becomes_true(4s, () => text_of(tab, ".advice") != "Pulling back…")
}

// Takes each turn. A dash loses one, < pulls, and a word with > takes its next path.
pub fn play_turns(tab: BrowserTab, turns: Str) {
  for turn in turns.words() {
    if turn == "-" {
      wait(lost_turn() + 100ms)  // This ends just inside the next turn.
    } else if turn == "<" {
      pull(tab)
    } else if turn.strip_suffix(">") is some(word) {
      type_letters(tab, word)
      tab.press("right")
      sew_traced(tab)
    } else {
      sew(tab, turn)
    }
  }
}

pub fn pulls(tab: BrowserTab) -> Text { text_of(tab, ".pulls").replace(" left", "") }

pub fn text_of(tab: BrowserTab, selector: Str) -> Text { tab.texts(css(selector)).join("|") }

pub fn distances(tab: BrowserTab) -> Text { text_of(tab, ".steps strong") }

// The hem shows the time more exactly than the clock does.
pub fn ms_left(tab: BrowserTab) -> Int {
  share = tab.attribute(css(".fuse"), "stroke-dasharray")?.cut(' ').0.to_float()
  ((share else panic("it's a number")) * 25_000.0).round().to_int() else panic("it's small")
}

// The letters that these paths draw, in the order of the alphabet.
pub fn letters_drawn(tab: BrowserTab, selector: Str) -> Text {
  var letters = ""
  for letter in "ABCDEFGHIJKLMNOPQRSTUVWXYZ".bytes {
    letters.add("{Char(letter)}".repeat(tab.count(css("{selector}[d='{tube_for(letter)}']"))))
  }

  letters
}

pub fn glimmering(tab: BrowserTab) -> Text { letters_drawn(tab, ".glimmer .tube") }
