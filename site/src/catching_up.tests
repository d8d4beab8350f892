// An old page of a game that has been played on since. test/cached_pages.mjs tries the
// pages that Back and Forward return to as they were left, which a page test can't.
import random
import test_tabs { BrowserTab, css, open_tab, wait }
import ./helpers { distances, letters_drawn, open_game, play_turns, sew, text_of, type_letters }

with test_tabs

fn paused_after_bee() -> BrowserTab {
  tab = open_game()
  sew(tab, "bee")
  tab.press("escape")
  tab
}

fn play_elsewhere(turns: Str) {
  tab = open_tab("/")
  tab.set_frame_rate(4)
  tab.click("Resume")
  play_turns(tab, turns)
  tab.close()
}

test "a paused tab catches up with its game, and stays paused until it's resumed again" {
  set_time_limit(120s)
  first = paused_after_bee()
  play_elsewhere("row beer")
  if each(false, true) { first.press("escape") } else { first.click("Resume") }
  wait(3s)
  expect first.is_visible("Paused") and distances(first) == "9|5"
  expect text_of(first, ".words li") == "BEE|BEER|ROW"
  first.click("Resume")
  expect not first.is_visible("Paused") and text_of(first, ".advice").starts_with("Tea House")
  first.reload()
  expect distances(first) == "9|5"
}

test "a game that was begun separately is another game, even with the same quilt and words" {
  set_time_limit(120s)
  first = paused_after_bee()
  second = open_game()
  play_turns(second, "bee row")
  second.close()
  first.click("Resume")
  expect not first.is_visible("Paused") and distances(first) == "7|4"
  first.reload()
  expect distances(first) == "7|4"
}

test "when Back loads the page again, it shows the game as it's kept, or the first screen" {
  set_time_limit(120s)
  (opening, rest, steps) = each(("bee", "row beer", "9|5"), ("taken", "tell gum", ""))
  tab = open_game()
  sew(tab, opening)
  tab.visit("/")
  tab.click("Resume")
  play_turns(tab, rest)
  tab.back()
  expect distances(tab) == steps and tab.is_visible(if steps == "" { "Play" } else { "Paused" })
}

// The kept game's turns, as they're written. A later state of the game begins with the same text.
fn kept_turns(tab: BrowserTab) -> Text {
  kept = tab.stored(:local, "game") else return ""
  (kept.cut_text(`"turns":[`).1 else panic("it has turns")).cut_text(`],"turns_before`).0
}

fn turns_shown(tab: BrowserTab) -> Int { tab.count(css(".words li")) }

test "however a person goes between tabs, resuming one takes back no turn of its game" {
  set_time_limit(180s)
  var rng = random.new(each(0..6))
  rival = rng.choice(["A friend", "Apprentice"]) else panic("there are two")

  // Each tab goes with the number of the game that it shows.
  var tabs = [(open_game(rival: rival), 0)].list(), kept_game = 0
  for step in 1..=9 {
    for (tab, _) in tabs { tab.hide() }
    if step == 1 or rng.chance(0.2) { tabs.push((open_tab("/"), kept_game)) }
    if rng.chance(0.1) {
      tabs.push((open_game(rival: rival), step))
      tabs[tabs.size - 1].0.hide()
      kept_game = step
    }

    (tab, game) = rng.choice(tabs) else panic("a tab is open")
    (kept, shown) = (kept_turns(tab), turns_shown(tab))
    tab.show()
    tab.set_frame_rate(4)
    if rng.chance(0.5) { tab.press("escape") } else { tab.click("Resume") }
    if game != kept_game {
      expect not tab.is_visible("Paused") and turns_shown(tab) == shown
    }

    if turns_shown(tab) != shown { expect tab.is_visible("Paused") }
    if tab.is_visible("Paused") { tab.click("Resume") }
    expect not tab.is_visible("Paused")
    if game == kept_game { expect kept_turns(tab).starts_with(kept) }
    kept_game = game

    // The tab may be left with half a word, with its needle running, or on the computer's turn.
    for _ in 0..8 {
      type_letters(tab, letters_drawn(tab, ".glimmer .tube").first_bytes(1))
    }

    if rng.chance(0.8) { tab.press("enter") }
    wait(1ms * rng.below(4000))
    if tab.stored(:local, "game") is none { return }
  }
}
