// Two tabs at once. Both are in view, so both their clocks run.
import test_tabs { BrowserTab, open_tab, wait }
import ./helpers {
  distances, kept_text, open_game, play_turns, point_at_patch, sew, text_of, type_letters,
}

with test_tabs

// The words of the game that a new tab brings back, or none if it shows the first screen.
fn kept_words() -> Text? {
  tab = open_tab("/")
  words = if tab.is_visible("Resume") { some(text_of(tab, ".words li")) } else { none }
  tab.close()
  words
}

test "each tab has its own game, and the one that was played in last is kept" {
  set_time_limit(120s)
  first = open_game()
  sew(first, "taken")
  second = open_game(seed: 82)
  type_letters(second, "par")
  expect second.is_visible("3 paths") and distances(first) == "1|9" and kept_words() == ""
  first.press("t")
  expect kept_words() == "TAKEN" and text_of(second, ".word") == "PAR"
  second.press("enter")
  expect kept_words() == "PAR" and text_of(first, ".word") == "T"
  first.click("Pause and rules")
  expect kept_words() == "PAR"
  first.click("Resume")
  wait(3s)
  expect kept_words() == "TAKEN"
}

test "neither the clock nor the computer in another tab displaces the kept game" {
  set_time_limit(120s)
  first = open_game(rival: "Master")
  (letters, turn) = each(("he", "too slow"), ("her", "HER"))
  type_letters(first, letters)
  second = open_game(seed: 82)
  sew(second, "par")
  second.close()
  wait(30s)
  expect text_of(first, ".words li").starts_with("{turn}|") and kept_words() == "PAR"
}

test "hiding, closing or reloading another tab, or leaving its game, doesn't displace the kept one" {
  first = open_game()
  second = open_game(seed: 82)
  sew(second, "par")
  second.close()
  match each(0..4) {
    0 => first.hide()
    1 => first.close()
    2 => first.reload()
    else => {
      first.press("escape")
      first.click("Leave this game")
    }
  }

  expect kept_words() == "PAR"
}

test "a tab whose game is over leaves the kept game alone" {
  set_time_limit(120s)
  first = open_game()
  play_turns(first, "taken tell gum")
  sew(open_game(seed: 82), "par")
  for button in ["Pause and rules", "Resume", "Change rival"] { first.click(button) }
  expect kept_words() == "PAR"
}

test "a game goes on being kept after a second tab has brought it back" {
  first = open_game()
  type_letters(first, "her")
  wait(24800ms)
  second = open_tab("/")
  wait(3s)
  second.hide()
  expect kept_words() == "HER" and text_of(second, ".words li") == ""
}

test "leaving a game in a second tab forgets it, unless the first has played on" {
  first = open_game()
  sew(first, "taken")
  second = open_tab("/")
  plays_on = each(false, true)
  if plays_on { sew(first, "tell") } else { wait(2s) }
  second.click("Leave this game")
  wait(1s)
  expect kept_words() == if plays_on { some("TAKEN|TELL") } else { none }
  expect distances(first) == if plays_on { "3|13" } else { "1|9" }
}

test "aiming and pulling are playing, and a left arrow that's not on offer isn't" {
  set_time_limit(120s)
  first = open_game()
  sew(first, "beast")
  second = open_game(seed: 82)
  first.press("left")
  expect kept_words() == "BEAST"
  second.press("left")
  expect kept_words() == "BEAST"
  second.press("p")
  expect kept_words() == ""
  first.press("enter")
  expect kept_words() == "BEAST|pulled back"
}

// Plays in `other`, on quilt 82, and expects that `step` then makes quilt 7's game the kept one
// again.
fn expect_to_count_as_play(other: BrowserTab, step: fn()) {
  other.press("backspace")
  expect kept_text(other).contains(`"seed":82`)
  step()
  expect kept_text(other).contains(`"seed":7`)
}

test "each press, drag and button that plays makes its tab's game the kept one" {
  set_time_limit(120s)
  tab = open_game()
  other = open_game(seed: 82)
  point_at_patch(tab, "o0")
  expect_to_count_as_play(other, () => tab.pointer_down())
  for patch in ["o03", "o0"] {
    expect_to_count_as_play(other, () => point_at_patch(tab, patch))
  }

  tab.pointer_up()
  expect_to_count_as_play(other, () => tab.click("Unpick a letter"))
  type_letters(tab, "her")
  point_at_patch(tab, "o031")
  tab.pointer_down()
  expect_to_count_as_play(other, () => tab.pointer_up())
  tab.close()

  lost = open_game()
  sew(lost, "beast")
  expect_to_count_as_play(other, () => lost.click("Back to pin"))
  type_letters(lost, "aye")
  for button in ["2 paths", "Sew"] { expect_to_count_as_play(other, () => lost.click(button)) }
}

test "a pull that the clock or the computer makes in another tab doesn't displace the kept game" {
  set_time_limit(120s)
  first = open_game(rival: each("A friend", "Master"))
  sew(first, "beast")
  first.press("left")
  open_game(seed: 82).close()
  wait(29s)
  expect text_of(first, ".shopfront.tea li") == "pulled back" and kept_words() == ""
}
