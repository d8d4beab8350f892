// A tab that dies with no chance to save.
import test_tabs { BrowserTab, becomes_true, open_blank_tab }
import ./helpers { open_game, play_turns, text_of, type_letters }

with test_tabs

// Opens another browser, with just what this tab's has kept at this instant.
fn after_crash(tab: BrowserTab, browser: Str = "other") -> BrowserTab {
  other = open_blank_tab(browser: browser)
  for key in tab.stored_keys(:local) { other.store(:local, key, tab.stored(:local, key)) }
  other.visit("/")
  other.set_frame_rate(4)
  other
}

test "a crash just after a refused Enter gives no time back" {
  set_time_limit(120s)
  (turns, letters) = each(("", "be"), ("bee row", "bee"))
  tab = open_game()
  play_turns(tab, turns)
  type_letters(tab, letters)
  expect becomes_true(25s, () => text_of(tab, "[role=timer]") == "3")
  tab.press("enter")
  other = after_crash(tab)
  other.click("Resume")
  expect text_of(other, "[role=timer]") is "3" | "2"
}
