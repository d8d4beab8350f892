// Most of these play on quilt 7. There the needle has H, B, T and A beside it, and "HERO" runs
// through the patches o0, o03, o031 and o023.
import test_tabs { css, wait }
import ./helpers {
  click_patch, glimmering, letters_drawn, open_game, point_at_patch, position_of, position_of_patch,
  quilt, sew, sew_traced, text_of, type_letters,
}
import ./rules/game { Game }
import ./rules/routes { walk }

with test_tabs

test "each patch shows its own letter" {
  tab = open_game()
  for patch in [walk([]), walk([1]), walk([2, 3]), walk([3, 1, 2])] {
    drawn = letters_drawn(tab, "[data-patch='{patch.name()}'] .letter")
    expect drawn[0] == Game(7, :noodles).quilt.letter(patch)
  }
}

test "just the letters that can continue a word glimmer" {
  tab = open_game()
  expect glimmering(tab) == "ABHT"
  click_patch(tab, "o3")
  expect glimmering(tab) == "N"
  click_patch(tab, "o33")
  expect glimmering(tab) == "KT"
  expect tab.count(css("[data-glimmer=o331], [data-glimmer=o332]")) == 2
  expect letters_drawn(tab, ".traced .tube") == "AN" and text_of(tab, ".word") == "AN"
}

test "on a relit quilt, the glimmer is drawn and read out for each letter of a word" {
  set_time_limit(120s)
  tab = open_game()
  var game = Game(7, :noodles)
  for _ in 0..4 {
    moves = game.moves()
    move = moves.min_by(move => move.landing().depth()) else panic("there's always a move")
    for traced in 0..=move.path.size {
      next = Set.of(
        moves
          .filter(other => other.path.size > traced and other.path[..traced] == move.path[..traced])
          .map(other => other.path[traced])
      ).keys()
      expect tab.count(css(".glimmer")) == next.size
      expect next.all(patch => tab.count(css("[data-glimmer={patch.name()}]")) == 1)
      letters = next.map(patch => "{Char(game.quilt.letter(patch))}").sorted().join(", ")
      expect text_of(tab, ".tray .sr-only")
        == if next.is_empty() { "" } else { "Glimmering: {letters}" }
      if move.path.get(traced) is some(patch) { click_patch(tab, patch.name()) }
    }

    sew_traced(tab)
    game.play(move)
  }
}

test "a wrong patch is refused with the reason, and the word is kept" {
  tab = open_game()
  click_patch(tab, "o03")
  expect text_of(tab, ".advice") == "Start on a patch that shares a side with the needle’s."
  click_patch(tab, "o3")
  click_patch(tab, "o32")
  expect text_of(tab, ".advice") == "No known word goes that way. Follow the glimmer."
  tab.press("k")
  expect text_of(tab, ".advice") == "No known word here begins with AK."
  click_patch(tab, "o12")
  expect text_of(tab, ".advice") == "Go on through a side of your last patch."
  expect text_of(tab, ".word") == "A"
}

test "a word can be cut back, begun again or cleared" {
  tab = open_game()
  type_letters(tab, "hxero")
  expect text_of(tab, ".word") == "HERO"
  tab.press("backspace")
  tab.click("Unpick a letter")
  expect text_of(tab, ".word") == "HE"
  click_patch(tab, "o0")
  expect text_of(tab, ".word") == "H"
  click_patch(tab, "o2")
  expect text_of(tab, ".word") == "T"
  click_patch(tab, "o")
  expect text_of(tab, ".word") == "" and tab.is_disabled("Unpick a letter")
}

test "a letter is traced with Shift held, but not with Ctrl or Alt" {
  tab = open_game()
  (keys, traced) = each(("ctrl+h", ""), ("alt+h", ""), ("shift+h", "H"))
  tab.press(keys)
  expect text_of(tab, ".word") == traced
}

// TAKE has an N on two of its sides.
test "the right arrow moves a typed word to its other path, and then back" {
  tab = open_game()
  type_letters(tab, "taken")
  for steps in ["5 → 1", "5 → 3", "5 → 1"] {
    expect text_of(tab, ".word") == "TAKEN" and text_of(tab, ".shopfront.noodles strong") == steps
    tab.press("right")
  }

  sew_traced(tab)
  expect text_of(tab, ".shopfront.noodles strong") == "3"
}

test "a drag traces, ignores stray patches, and unpicks when it backs up" {
  tab = open_game()
  point_at_patch(tab, "o")
  tab.pointer_down()
  for name in ["o0", "o3", "o03", "o031"] { point_at_patch(tab, name) }
  expect text_of(tab, ".word") == "HER"
  point_at_patch(tab, "o03")
  tab.pointer_up()
  point_at_patch(tab, "o031")
  expect text_of(tab, ".word") == "HE"
}

test "a second finger is ignored, and an interrupted touch doesn't lock the quilt" {
  tab = open_game()
  (h, t) = (position_of_patch(tab, "o0"), position_of_patch(tab, "o2"))
  tab.finger_down(quilt(), h.0, h.1)
  tab.finger_down(quilt(), t.0, t.1, finger: 2)
  expect text_of(tab, ".word") == "H"
  tab.cancel_touch()
  tab.finger_down(quilt(), t.0, t.1)
  expect text_of(tab, ".word") == "T"
}

fn is_in_the_middle(position: (F64, F64)) -> Bool { position == (0.0, 0.0) }

test "the needle runs along a word, and its last letter swings into the middle" {
  tab = open_game()
  type_letters(tab, "hero")
  tab.press("enter")
  wait(1s)
  expect not is_in_the_middle(position_of(tab, ".needle"))
  expect tab.count(css("[data-patch=o].spent")) == 1 and tab.count(css(".glimmer")) == 0
  wait(2s)
  expect is_in_the_middle(position_of(tab, ".needle"))
  expect is_in_the_middle(position_of_patch(tab, "o023"))
  expect letters_drawn(tab, "[data-patch=o023] .letter") == "O"
  expect text_of(tab, ".advice").starts_with("Tea House") and tab.count(css(".glimmer")) > 0
}

test "the spent patches relight with their new letters" {
  tab = open_game()
  sew(tab, "hero")
  var game = Game(7, :noodles)
  game.play(
    game.quilt.moves(game.needle).first_where(move => move.word == "HERO") else panic("it's there")
  )
  expect tab.count(css(".relit")) == 4
  for patch in [walk([]), walk([0]), walk([0, 3]), walk([0, 3, 1])] {
    expect letters_drawn(tab, ".relit[data-patch={patch.name()}] .letter")[0]
      == game.quilt.letter(patch)
  }
}

test "half a word can't be sewn" {
  tab = open_game()
  type_letters(tab, "hun")
  tab.press("enter")
  expect tab.is_disabled("Sew") and text_of(tab, ".advice") == "That isn’t a whole word yet."
}

test "tapping the last letter again sews the word, and nothing disturbs the needle as it runs" {
  tab = open_game()
  for name in ["o0", "o03", "o031", "o031"] { click_patch(tab, name) }
  tab.press("o")
  tab.press("enter")
  tab.press("escape")
  tab.click("Resume")
  click_patch(tab, "o2")
  wait(3s)
  expect is_in_the_middle(position_of_patch(tab, "o031"))
  expect text_of(tab, ".advice").starts_with("Tea House")
}

test "the quilt leans toward a long word, but never under a finger" {
  tab = open_game()
  point_at_patch(tab, "o2")
  tab.pointer_down()
  for name in ["o22", "o222"] { point_at_patch(tab, name) }
  wait(2s)
  expect is_in_the_middle(position_of_patch(tab, "o"))
  tab.pointer_up()
  wait(2s)
  expect is_in_the_middle(position_of_patch(tab, "o2"))
  tab.press("escape")
  wait(2s)
  expect is_in_the_middle(position_of_patch(tab, "o"))
}

// The next patch's center is 1.0613 away, so the stitch runs from tanh(0.3 × 0.5306) of the radius
// to tanh(0.7 × 0.5306).
test "a stitch joins the needle to the first letter" {
  tab = open_game()
  tab.press("h")
  stitch = tab.attribute(css(".thread"), "d") else ""
  expect stitch.starts_with("M157.9 0Q") and stitch.ends_with(" 355.3 0")
}

test "the keys still work after the button that had the focus is disabled" {
  tab = open_game()
  click_patch(tab, "o0")
  tab.click("Unpick a letter")
  type_letters(tab, "taken")
  tab.click("Sew")
  wait(3s)
  type_letters(tab, "tell")
  expect text_of(tab, ".word") == "TELL"
}

test "Enter on the Unpick button unpicks a letter" {
  tab = open_game()
  type_letters(tab, "hero")
  tab.press_in("Unpick a letter", "enter")
  wait(3s)
  expect text_of(tab, ".words li") == "" and text_of(tab, ".word") == "HER"
}

test "Enter does what a click does, on every button that Tab reaches" {
  (letters, presses) = (each("", "he", "hero"), each(1..=4))
  var screens = List<Text>()
  for clicks in [true, false] {
    tab = open_game()
    type_letters(tab, letters)
    if presses > tab.count(css("button:enabled")) { return }
    for _ in 0..presses { tab.press("tab") }
    if clicks { tab.click(css("button:focus")) } else { tab.press("enter") }
    screens.push(
      text_of(tab, ".word, .advice, dialog h2") + (tab.attribute("Mute", "aria-pressed") else "")
    )
    tab.close()
  }

  expect screens[0] == screens[1]
}

test "Enter sews a word that was typed or tapped after a button had the focus" {
  tab = open_game()
  type_letters(tab, "he")
  tab.focus("Pause and rules")
  if each(true, false) { tab.press("r") } else { click_patch(tab, "o031") }
  sew_traced(tab)
  expect text_of(tab, ".words li") == "HER"
}

test "Enter sews after a button has been clicked with the mouse" {
  tab = open_game()
  type_letters(tab, "hero")
  tab.click("Unpick a letter")
  if each(true, false) {
    tab.click("Pause and rules")
    tab.click("Resume")
  }

  tab.press("enter")
  wait(3s)
  expect text_of(tab, ".words li") == "HER"
}

test "a double click on the last letter sews the word" {
  tab = open_game()
  type_letters(tab, "he")
  point_at_patch(tab, "o031")
  tab.double_click(quilt())
  wait(3s)
  expect text_of(tab, ".words li") == "HER"
}

test "an unhurried double tap sews the word on a phone" {
  set_time_limit(120s)
  tab = open_game()
  tab.resize(390, 800)
  tab.set_frame_rate(30)
  type_letters(tab, "he")
  click_patch(tab, "o031")
  wait(400ms)
  tab.pointer_down()
  tab.pointer_up()
  expect text_of(tab, ".word") == "HER" and text_of(tab, ".advice") == "Sewing…"
}

test "after a whole word of any length, the quilt keeps still for half a second" {
  set_time_limit(120s)
  tab = open_game()
  tab.resize(each(390, 1280), 800)
  tab.set_frame_rate(20)
  size = each(3..=5)
  move =
    Game(7, :noodles).moves().first_where(move => move.path.size == size) else panic("it's there")
  type_letters(tab, move.word)
  wait(500ms)
  expect text_of(tab, ".word") == move.word
  expect is_in_the_middle(position_of_patch(tab, "o"))
}

test "with reduced motion, the quilt goes straight to the last letter" {
  tab = open_game()
  tab.set_reduced_motion(true)
  type_letters(tab, "her")
  tab.press("enter")
  wait(300ms)
  expect is_in_the_middle(position_of_patch(tab, "o031"))
}

// A corner is 397.98 from the middle, and the border is drawn at 0.93 of that, on the diagonal.
test "the middle patch has its corners between its neighbors" {
  tab = open_game()
  border = tab.attribute(css("[data-patch=o] .fabric"), "d") else ""
  expect border.starts_with("M261.7 261.7Q") and border.contains(" -261.7 -261.7Q")
}
