// The control that says how many paths a word lies along.
import test_tabs { becomes_true, css, open_blank_tab, wait }
import ./helpers { distances, open_game, sew, text_of, type_letters }

with test_tabs

test "a whole word with two paths says so, a click takes the other, and Enter sews it" {
  tab = open_game()
  type_letters(tab, "take")
  expect tab.count(css(".paths")) == 0
  tab.press("n")
  expect text_of(tab, ".paths kbd") == "→" and distances(tab) == "5 → 1|5 → 9"
  if each(false, true) { tab.focus("Pause and rules") }
  tab.click("2 paths")
  expect distances(tab) == "5 → 3|5 → 10"
  tab.press("enter")
  expect text_of(tab, ".advice") == "Sewing…" and tab.count(css(".paths")) == 0
  wait(3s)
  expect distances(tab) == "3|10"
}

test "the control and the right arrow go round three paths in the same order" {
  tab = open_game(seed: 82)
  clicks = each(false, true)
  type_letters(tab, "par")
  for steps in ["5 → 5", "5 → 4", "5 → 6", "5 → 5"] {
    expect tab.is_visible("3 paths") and text_of(tab, ".shopfront.noodles strong") == steps
    if clicks { tab.click("3 paths") } else { tab.press("right") }
  }
}

// PA lies along two paths too, as the right arrow shows.
test "half a word has no control, however many paths it has" {
  tab = open_game(seed: 82)
  type_letters(tab, "par")
  tab.press("backspace")
  stitch = tab.attribute(css(".thread:last-of-type"), "d")
  tab.press("right")
  expect tab.attribute(css(".thread:last-of-type"), "d") != stitch
  expect text_of(tab, ".word") == "PA" and tab.count(css(".paths")) == 0
}

test "a word that has the control for a friend has none for the computer" {
  is_friend = each(true, false)
  tab = open_game(rival: if is_friend { "A friend" } else { "Master" })
  sew(tab, "her")
  if is_friend { type_letters(tab, "owe") }
  expect becomes_true(3s, () => text_of(tab, ".word") == "OWE")
  expect text_of(tab, ".advice") != "Sewing…" and tab.is_visible("2 paths") == is_friend
}

test "on a touch screen of any shape, the control stays off the quilt and shifts nothing" {
  set_time_limit(120s)
  tab = open_blank_tab()
  tab.add_touch_screen()
  tab.visit("/?quilt=7")
  tab.click("Play")
  type_letters(tab, "take")
  for (width, height) in [(320, 568), (390, 800), (568, 320), (844, 390), (600, 560), (1280, 720)] {
    tab.resize(width, height)
    others = tab.bounding_boxes(css(".board, .tray > button"))
    tab.press("n")
    expect tab.bounding_boxes(css(".board, .tray > button")) == others
    control = tab.bounding_box("2 paths")
    expect not others.any(other => other.overlaps(control))
    expect control.y + control.height <= F64(height)
      and not tab.overflows_horizontally(css(".tray"))
    tab.tap("2 paths")
    expect distances(tab) == "5 → 3|5 → 10"
    tab.press("backspace")
  }
}
