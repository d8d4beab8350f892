import test_tabs { css, open_tab }
import ./helpers {
  distances, letters_drawn, open_game, position_of, position_of_patch, reload_and_resume, sew,
  sew_traced, text_of, type_letters,
}

with test_tabs

test "the signs begin as specks by the hem, each on its shop's side, with arrows leading there" {
  tab = open_game()
  (noodles, tea) = (position_of(tab, ".sign.noodles .halo"), position_of(tab, ".sign.tea .halo"))
  expect -1000.0 < noodles.0 < -950.0 and tea == (-noodles.0, -noodles.1)
  expect position_of(tab, ".tag.noodles").0 < -1000.0 and position_of(tab, ".tag.tea").0 > 1000.0
  expect distances(tab) == "5|5"
  sew(tab, "taken")
  expect tab.count(css(".arrow.noodles")) == 1 and tab.count(css(".arrow.tea")) == 8
  expect position_of(tab, ".sign.noodles .halo") == position_of_patch(tab, "o22313")
}

test "a whole word shows where it would leave both shops" {
  tab = open_game()
  type_letters(tab, "tak")
  expect distances(tab) == "5|5"
  tab.press("e")
  expect distances(tab) == "5 → 2|5 → 9"
  sew(tab, "n")
  expect text_of(tab, ".steps") == "1 step away|9 steps away"
  expect text_of(tab, ".turns") == "Closing in 23 turns"
}

test "a little word steals the game, and the other shop opens the next one" {
  set_time_limit(120s)
  tab = open_game(is_muted: false)
  sew(tab, "taken")
  sew(tab, "tell")
  type_letters(tab, "gum")
  expect text_of(tab, ".advice") == "That lands on your sign. Sew it!"
  sew_traced(tab)
  expect tab.is_visible("The Noodle Bar wins") and tab.count(css(".triumph.noodles")) == 1
  expect tab.is_visible("GUM brought the needle home on turn 3.")
  expect text_of(tab, ".shopfront.noodles li") == "TAKEN|GUM"
    and text_of(tab, ".shopfront.tea li") == "TELL"
  expect tab.count(css(".glimmer")) == 0

  tab.click("Play again")
  expect distances(tab) == "5|5" and tab.count(css(".words li")) == 0
  expect position_of_patch(tab, "o") == (0.0, 0.0)
  expect text_of(tab, ".lit h2").upper_ascii() == "TEA HOUSE"
}

test "a game fits the window, with nothing over the quilt" {
  (width, height) = each((360, 640), (844, 390), (820, 1180), (1024, 768), (1920, 1080))
  tab = open_tab("/")
  tab.resize(width, height)
  expect not tab.overflows_horizontally(css("html"))
  tab.click("Play")
  board = tab.bounding_box(css(".board"))
  for part in tab.bounding_boxes(css(".signboard, .tray > :not(p), header button")) {
    expect not part.overlaps(board)
    expect part.x >= 0.0 and part.x + part.width <= F64(width)
    expect part.y >= 0.0 and part.y + part.height <= F64(height)
  }

  expect not tab.overflows_horizontally(css(".signboard"))
}

test "in a small square window, the quilt doesn't cover the Play button" {
  tab = open_tab("/")
  tab.resize(700, 680)
  expect not tab.bounding_box("Play").overlaps(tab.bounding_box(css(".board")))
}

test "in windows of every shape, text stays in its box and the controls stay off the quilt" {
  set_time_limit(120s)
  tab = open_tab("/")
  if each(false, true) { tab.click("Play") }
  var cramped = List<Text>()
  for width in [360, 568, 667, 800, 960, 1130, 1440] {
    for height in [360, 520, 680, 900] {
      tab.resize(width, height)
      board = tab.bounding_box(css(".board"))
      parts = tab.bounding_boxes(css("button, .rules, .signboard"))
      spills = tab.overflows_horizontally(css("html, .choices, .guide li, .signboard"))
      if spills or parts.any(part => part.overlaps(board)) { cramped.push("{width}x{height}") }
    }
  }

  expect cramped.join(" ") == ""
}

test "muting is remembered" {
  tab = open_game(is_muted: false)
  expect tab.attribute("Mute", "aria-pressed") == "false"
  tab.click("Mute")
  reload_and_resume(tab)
  expect tab.attribute("Mute", "aria-pressed") == "true"
}

test "each shop's first arrow points away from the needle, toward its own side" {
  tab = open_game()
  expect tab.count(css(".arrow.tea[transform^='translate(259.3 0)'][transform*='rotate(0)']")) == 1
  expect tab.count(css(".arrow.noodles[transform^='translate(-259.3 0)'][transform*='180)']")) == 1
}

test "after a swing, the signs show their letters and are level, each on its shop's side" {
  tab = open_game()
  sew(tab, "bog")
  (noodles, tea) = (position_of(tab, ".sign.noodles .halo"), position_of(tab, ".sign.tea .halo"))
  expect noodles.0 < tea.0 and noodles.1 == tea.1
  expect letters_drawn(tab, ".sign.noodles .tube") == "T"
}
