// Pins and pulls on the page. These play on quilt 7, where BEAST leaves the needle lost.
import test_tabs { BrowserTab, css, open_blank_tab, wait }
import ./helpers {
  click_patch, distances, gap_after_lost_turn, lost_turn, open_game, play_turns, position_of,
  position_of_patch, pull, pulls, sew, text_of, type_letters,
}

with test_tabs

fn pinned(tab: BrowserTab, shop: Str) -> Text? { tab.attribute(css(".pin.{shop}"), "data-pinned") }

test "both pins start on the needle's patch, and a shop's nearer word moves its own" {
  tab = open_game()
  expect text_of(tab, ".pulls") == "2 pulls left|2 pulls left" and not tab.is_visible("Back to pin")
  expect position_of(tab, ".pin.noodles .head") == (-245.0, 245.0)
  expect position_of(tab, ".pin.tea .head") == (245.0, 245.0)
  sew(tab, "taken")
  expect distances(tab) == "1|9" and pinned(tab, "noodles") == "o2231" and pinned(tab, "tea") == "o"
  (x, y) = position_of(tab, ".pin.noodles .head")
  expect x.hypot(y) < 350.0
}

test "a pull is aimed, called off and made with the keys" {
  tab = open_game()
  sew(tab, "beast")
  expect distances(tab) == "9|10" and tab.is_visible("Back to pin")
  expect text_of(tab, ".advice") == "Tea House: trace a word, or pull back to your pin."
  type_letters(tab, "ho")
  for _ in 0..2 {
    tab.press("left")
    expect text_of(tab, ".word") == "" and distances(tab) == "9 → 5|10 → 5"
    expect tab.count(css(".way")) == 5 and tab.count(css("[data-way=o]")) == 1
  }

  tab.press("escape")
  expect distances(tab) == "9|10"
    and not tab.is_visible("Resume")
    and pulls(tab) == "2 pulls|2 pulls"
  tab.press("left")
  tab.press("h")
  expect text_of(tab, ".word") == "H" and distances(tab) == "9|10" and tab.count(css(".way")) == 0
  pull(tab)
  expect position_of(tab, ".needle") == (0.0, 0.0) and position_of_patch(tab, "o") == (0.0, 0.0)
  expect distances(tab) == "5|5" and text_of(tab, ".turns") == "Closing in 22 turns"
  expect text_of(tab, ".shopfront.tea li") == "pulled back" and pulls(tab) == "2 pulls|1 pull"
  expect text_of(tab, ".advice").starts_with("Noodle Bar")

  // Five patches were left behind, but the furthest is too small to have a letter.
  expect tab.count(css(".relit")) == 4
  sew(tab, "hero")
  expect distances(tab) == "8|2"
}

test "the control aims, and Enter or the Pull button makes the pull" {
  set_time_limit(120s)
  tab = open_game()
  sew(tab, "beast")
  if each(false, true) { tab.click("Back to pin") } else { tab.press_in("Back to pin", "enter") }
  wait(2s)
  expect distances(tab) == "9 → 5|10 → 5" and not tab.is_visible("Sew")
  if each(false, true) { tab.click("Pull") } else { tab.press("enter") }
  expect not tab.is_visible("Back to pin")
  for key in ["left", "backspace", "h", "enter"] { tab.press(key) }
  wait(4s)
  expect text_of(tab, ".words li") == "BEAST|pulled back" and tab.is_visible("Sew")
}

test "unpicking or tapping a glimmer calls a pull off, and a refused letter or a pause doesn't" {
  set_time_limit(120s)
  tab = open_game()
  sew(tab, "beast")
  glimmer = tab.attribute(css(".glimmer:nth-child(1 of .glimmer)"), "data-glimmer")
    else panic("one glimmers")
  for way in 0..4 {
    tab.press("left")
    tab.press("z")
    expect text_of(tab, ".advice") == "No known word here begins with Z. A pull is on offer."
    tab.press("right")
    for button in ["Pause and rules", "Resume"] { tab.click(button) }
    expect distances(tab) == "9 → 5|10 → 5"
    match way {
      0 => tab.press("backspace")
      1 => tab.click("Unpick a letter")
      2 => click_patch(tab, "o13223")
      else => click_patch(tab, glimmer)
    }

    expect distances(tab) == "9|10" and tab.is_disabled("Sew")
    expect text_of(tab, ".word").size == if way == 3 { 1 } else { 0 }
  }
}

test "there's no pull while one sign is near, and then one goes to the pin that a word earned" {
  set_time_limit(120s)
  tab = open_game()
  play_turns(tab, "taken tell pupil")
  tab.press("a")
  tab.press("left")
  expect distances(tab) == "7|17"
    and not tab.is_visible("Back to pin")
    and text_of(tab, ".word") == "A"
  sew(tab, "nimal")
  tab.press("left")
  expect distances(tab) == "13 → 1|23 → 9"
  play_turns(tab, "< old")
  expect distances(tab) == "4|11"
}

test "neither a rival's word nor a tie has moved the pin that's aimed at" {
  set_time_limit(120s)
  tab = open_game()
  (turns, aimed) =
    each(("hero oval lucky", "15 → 5|11 → 5"), ("ten - union trunk ivy -", "10 → 3|17 → 8"))
  play_turns(tab, turns)
  tab.press("left")
  expect distances(tab) == aimed
}

test "running out of time spends no pull that wasn't aimed, and nobody has a third" {
  set_time_limit(120s)
  tab = open_game()
  play_turns(tab, "beast < ankle> < tail eat")
  expect distances(tab) == "10|12" and tab.is_visible("Back to pin")
  wait(25100ms)
  tab.press("left")
  expect not tab.is_visible("Back to pin")
  wait(gap_after_lost_turn)
  expect text_of(tab, ".shopfront.noodles li") == "BEAST|ANKLE|TAIL|too slow"
  tab.press("left")
  expect pulls(tab) == "2 pulls|0 pulls" and not tab.is_visible("Back to pin")
  expect distances(tab) == "10|12"
}

test "turn 20 is the last to offer a pull, and one that's aimed is made when time runs out" {
  set_time_limit(480s)
  tab = open_game()
  sew(tab, "beast")
  wait(lost_turn() * 18 + 1s)
  expect text_of(tab, ".turns") == "Closing in 5 turns" and tab.is_visible("Back to pin")
  if each(false, true) {
    wait(26s)
    expect text_of(tab, ".turns") == "Closing in 4 turns" and not tab.is_visible("Back to pin")
    return
  }

  tab.press("left")
  wait(28s)
  expect pulls(tab) == "2 pulls|1 pull" and text_of(tab, ".turns") == "Closing in 4 turns"
  wait(lost_turn() * 4)
  expect tab.is_visible("A draw") and distances(tab) == "5|5"
  tab.click("Play again")
  expect pulls(tab) == "2 pulls|2 pulls"
}

test "leaving a game while the needle is pulled gives a clean start" {
  tab = open_game()
  sew(tab, "beast")
  for key in ["left", "enter", "escape"] { tab.press(key) }
  for button in ["Leave this game", "Play"] { tab.click(button) }
  wait(4s)
  expect text_of(tab, ".words li") == ""
    and distances(tab) == "5|5"
    and pulls(tab) == "2 pulls|2 pulls"
}

// AYE has two paths, so both of the label's controls show.
test "on a touch screen of any shape, the pulls show, and the control covers and shifts nothing" {
  set_time_limit(120s)
  tab = open_blank_tab()
  tab.add_touch_screen()
  tab.visit("/?quilt=7")
  tab.set_frame_rate(4)
  tab.click(css("button", showing: "A friend"))
  tab.click("Play")
  sizes = [(320, 568), (390, 800), (430, 900), (568, 320), (844, 390), (600, 560), (1280, 720)]
  fixed = css(".board, .signboard, .tray > button, .label")
  boxes = sizes.map(((width, height)) => {
    tab.resize(width, height)
    tab.bounding_boxes(fixed)
  })

  sew(tab, "beast")
  for i, (width, height) in sizes {
    tab.resize(width, height)
    type_letters(tab, "aye")
    control = tab.bounding_box("Back to pin")
    expect not tab.bounding_boxes(css(".board, .tray > button, .paths"))
      .any(other => other.overlaps(control))
    expect control.y + control.height <= F64(height) and pulls(tab) == "2 pulls|2 pulls"
    tab.tap("Back to pin")
    expect distances(tab) == "9 → 5|10 → 5" and tab.bounding_boxes(fixed) == boxes[i]
    expect not tab.overflows_horizontally(css("html, .signboard"))
  }
}

test "the rules tell of pins and pulls, and Resume can still be reached in a small window" {
  tab = open_game()
  (width, height) = each((320, 568), (568, 320))
  tab.resize(width, height)
  tab.press("escape")
  expect text_of(tab, ".guide li:last-child").ends_with("over 8 steps away, up to turn 20.")
  tab.click("Resume")
  expect not tab.is_visible("Paused")
}

test "with reduced motion, the quilt goes straight to the pin" {
  set_time_limit(120s)
  tab = open_game()
  tab.set_reduced_motion(true)
  play_turns(tab, "beast house crown")
  for key in ["left", "enter"] { tab.press(key) }
  wait(300ms)
  expect position_of_patch(tab, "o") == (0.0, 0.0) and position_of(tab, ".needle") == (0.0, 0.0)
  wait(3700ms)
  expect distances(tab) == "5|5"
}
