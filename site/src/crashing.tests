// A tab that dies with no chance to save.
import json
import random
import test_tabs { BrowserTab, becomes_true, css, open_blank_tab, wait }
import ./helpers {
  as_kept, follow_glimmer, ms_left, open_game, open_kept, play_turns, resume_in_new_tab, text_of,
  type_letters,
}
import ./rules/game { Game }

with test_tabs

// What's kept of a game that has lost all of its turns but the last.
fn kept_on_last_turn(time_left: Int) -> Text {
  var game = Game(7, :noodles)
  for _ in 0..23 { game.pass() }
  as_kept(game, :steady, time_left)
}

// Opens another browser, with just what this tab's has kept at this instant.
fn after_crash(tab: BrowserTab, browser: Str = "other") -> BrowserTab {
  other = open_blank_tab(browser: browser)
  for key in tab.stored_keys(:local) { other.store(:local, key, tab.stored(:local, key)) }
  other.visit("/")
  other.set_frame_rate(4)
  other
}

test "a crash just after a refused Enter gives no time back" {
  set_time_limit(120s)
  (turns, letters) = each(("", "be"), ("bee row", "bee"))
  tab = open_game()
  play_turns(tab, turns)
  type_letters(tab, letters)
  expect becomes_true(25s, () => text_of(tab, "[role=timer]") == "3")
  tab.press("enter")
  other = after_crash(tab)
  other.click("Resume")
  expect text_of(other, "[role=timer]") is "3" | "2"
}

// BEAST puts a pull on offer, and after BEE and ROW a used word can be traced.
test "after any key or wait, what's kept has no more time than the turn that it's on" {
  set_time_limit(180s)
  var rng = random.new(each(0..2))
  tab = open_game()
  play_turns(tab, each("", "beast", "bee row"))
  keys = ["enter", "enter", "escape", "backspace", "left", "right", "z"]
  for _ in 0..80 {
    match rng.below(4) {
      0 => follow_glimmer(tab)
      1 => wait(1ms * rng.below(1500))
      else => tab.press(rng.choice(keys) else panic("there are keys"))
    }

    kept = json.parse(tab.stored(:local, "game") else break)
    turns = kept.at("snapshot").at("transcript").at("turns").items().list().size
    is_passing =
      text_of(tab, ".advice") is "Sewing…" | "Pulling back…" | "Out of time. The turn passes."
    expect turns == tab.count(css(".words li")) + if is_passing { 1 } else { 0 }
    if not is_passing {
      expect kept.at("snapshot").at("ms_left").int() <= ms_left(tab)
    }
  }
}

test "a game that comes back with no time on its last turn is forgotten once it's resumed" {
  set_time_limit(120s)
  tab = open_kept(kept_on_last_turn(25_000))
  tab.click("Resume")
  wait(24700ms)
  other = after_crash(tab)
  other.click("Resume")
  expect becomes_true(2s, () => other.is_visible("A draw"))
  other.reload()
  expect other.is_visible("Play")
}

type Finish = resume_with_no_time | enter | time_on_a_word | time_on_nothing

test "however a game is finished, and whichever tab saved it last, it never comes back" {
  set_time_limit(120s)
  finish = each(Finish.all)
  tab = open_kept(kept_on_last_turn(if finish == :resume_with_no_time { 0 } else { each(1, 2000) }))
  if finish != :resume_with_no_time { tab.click("Resume") }
  if finish is :enter | :time_on_a_word { type_letters(tab, "her") }

  // Another tab may take the game up, before a person last plays in this one.
  if finish != :resume_with_no_time and each(false, true) {
    resume_in_new_tab().close()
    if finish != :enter { tab.press("right") }
  }

  match finish {
    :resume_with_no_time => if each(false, true) {
      tab.press("escape")
    } else {
      tab.click("Resume")
    }
    :enter => tab.press("enter")
    :time_on_a_word | :time_on_nothing => wait(2s)
  }

  expect after_crash(tab, browser: "at once").is_visible("Play")
  expect becomes_true(3s, () => tab.is_visible("Play again"))
  expect after_crash(tab, browser: "later").is_visible("Play")
}
