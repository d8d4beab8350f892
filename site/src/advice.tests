// The advice under the quilt, in a small window.
import test_tabs { BrowserTab, css }
import ./helpers { open_game, play_turns, text_of, type_letters }

with test_tabs

fn shows_all_the_advice(tab: BrowserTab, width: Int, height: Int) -> Bool {
  advice = tab.bounding_box(css(".advice"))
  0.0 <= advice.x <= F64(width) - advice.width and 0.0 <= advice.y <= F64(height) - advice.height
}

test "a small phone shows both lines of the advice, with the quilt in the same place" {
  set_time_limit(120s)
  tab = open_game()
  tab.resize(320, 568)
  play_turns(tab, "hunk ease")
  tab.press("left")
  expect text_of(tab, ".advice") == "Pull to go back to your pin, or unpick to call it off."
  expect shows_all_the_advice(tab, 320, 568)
  board = tab.bounding_box(css(".board"))
  type_letters(tab, "ease")
  expect text_of(tab, ".advice") == "EASE has been sewn already. A pull is on offer."
  expect shows_all_the_advice(tab, 320, 568) and tab.bounding_box(css(".board")) == board
}
