// An old page of a game that has been played on since. test/cached_pages.mjs tries the
// pages that Back and Forward return to as they were left, which a page test can't.
import test_tabs { BrowserTab, open_tab, wait }
import ./helpers { distances, open_game, play_turns, sew, text_of }

with test_tabs

fn paused_after_bee() -> BrowserTab {
  tab = open_game()
  sew(tab, "bee")
  tab.press("escape")
  tab
}

fn play_elsewhere(turns: Str) {
  tab = open_tab("/")
  tab.set_frame_rate(4)
  tab.click("Resume")
  play_turns(tab, turns)
  tab.close()
}

test "a paused tab catches up with its game, and stays paused until it's resumed again" {
  set_time_limit(120s)
  first = paused_after_bee()
  play_elsewhere("row beer")
  if each(false, true) { first.press("escape") } else { first.click("Resume") }
  wait(3s)
  expect first.is_visible("Paused") and distances(first) == "9|5"
  expect text_of(first, ".words li") == "BEE|BEER|ROW"
  first.click("Resume")
  expect not first.is_visible("Paused") and text_of(first, ".advice").starts_with("Tea House")
  first.reload()
  expect distances(first) == "9|5"
}

test "a game that was begun separately is another game, even with the same quilt and words" {
  set_time_limit(120s)
  first = paused_after_bee()
  second = open_game()
  play_turns(second, "bee row")
  second.close()
  first.click("Resume")
  expect not first.is_visible("Paused") and distances(first) == "7|4"
  first.reload()
  expect distances(first) == "7|4"
}

test "when Back loads the page again, it shows the game as it's kept, or the first screen" {
  set_time_limit(120s)
  (opening, rest, steps) = each(("bee", "row beer", "9|5"), ("taken", "tell gum", ""))
  tab = open_game()
  sew(tab, opening)
  tab.visit("/")
  tab.click("Resume")
  play_turns(tab, rest)
  tab.back()
  expect distances(tab) == steps and tab.is_visible(if steps == "" { "Play" } else { "Paused" })
}
