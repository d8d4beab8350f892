// The advice under the quilt: what it says, and that it fits a small window.
import random
import test_tabs { BrowserTab, css, open_blank_tab, wait }
import ./helpers {
  as_kept, distances, follow_glimmer, load_kept, open_game, play_turns, quilt, sew, text_of,
  type_letters, wandered,
}

with test_tabs

test "the advice follows a word as it's traced, and mentions a pull while one is on offer" {
  tab = open_game()
  type_letters(tab, "he")
  expect text_of(tab, ".advice") == "Keep following the glimmer."
  tab.press("r")
  expect text_of(tab, ".advice") == "That’s a word. Sew it, or tap its last letter again."
  tab.press("escape")
  sew(tab, "beast")
  type_letters(tab, "ho")
  expect text_of(tab, ".advice") == "Keep following the glimmer, or pull back to your pin."
  type_letters(tab, "use")
  expect text_of(tab, ".advice") == "That’s a word. Sew it, or pull back to your pin."
  expect distances(tab) == "9 → 12|10 → 14"
}

fn shows_all_the_advice(tab: BrowserTab, width: Int, height: Int) -> Bool {
  advice = tab.bounding_box(css(".advice"))
  0.0 <= advice.x <= F64(width) - advice.width and 0.0 <= advice.y <= F64(height) - advice.height
}

test "a small phone shows both lines of the advice, with the quilt in the same place" {
  set_time_limit(120s)
  tab = open_game()
  tab.resize(320, 568)
  play_turns(tab, "hunk ease")
  tab.press("left")
  expect text_of(tab, ".advice") == "Pull to go back to your pin, or unpick to call it off."
  expect shows_all_the_advice(tab, 320, 568)
  board = tab.bounding_box(css(".board"))
  type_letters(tab, "ease")
  expect text_of(tab, ".advice") == "EASE has been sewn already. A pull is on offer."
  expect shows_all_the_advice(tab, 320, 568) and tab.bounding_box(css(".board")) == board
}

// These games are near home, lost with a pull on offer, and far out as the last turn comes. A touch
// screen has larger buttons.
test "whatever the advice says, a small phone shows it all, and the quilt never moves" {
  set_time_limit(180s)
  (turns, rival) = each((0, "tailor"), (3, "friend"), (22, "friend"))
  tab = open_blank_tab()
  if each(false, true) { tab.add_touch_screen() }
  tab.resize(320, 568)
  load_kept(tab, as_kept(wandered(turns), :brisk, 3000).replace("friend", rival))
  tab.click("Resume")
  board = tab.bounding_box(css(".board"))
  var rng = random.new(turns), seen = Set<Text>()
  for step in 1..=70 {
    if tab.is_visible("Play again") { break }
    seen.add(text_of(tab, ".advice"))
    expect shows_all_the_advice(tab, 320, 568) and tab.bounding_box(css(".board")) == board
    match if step > 60 { 7 } else { rng.below(7) } {
      0..=2 => follow_glimmer(tab)
      3 => tab.press(rng.choice(["w", "m", "left", "backspace"]) else panic("there are four"))
      4 if text_of(tab, ".word").size < 3 => tab.press("enter")
      4..=6 => {
        tab.point_at(quilt(), F64(rng.between(-650, 650)), F64(rng.between(-650, 650)))
        tab.pointer_down()
        tab.pointer_up()
      }
      else => wait(1s)
    }
  }

  expect seen.size >= 8
}
