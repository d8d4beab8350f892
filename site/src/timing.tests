import random
import test_tabs { becomes_true, css, wait }
import ./helpers {
  click_patch, distances, lost_turn, open_game, point_at_patch, sew, text_of, type_letters,
}

with test_tabs

test "the clock and the hem run down, and half a word loses the turn" {
  tab = open_game()
  type_letters(tab, "he")
  wait(15050ms)
  expect text_of(tab, "[role=timer]") == "10"
  expect tab.attribute(css(".fuse"), "stroke-dasharray") == "0.4 1"
  wait(10s)
  tab.press("r")
  expect text_of(tab, ".advice") == "Out of time. The turn passes."
    and text_of(tab, ".word") == "HE"
  wait(1500ms)
  expect text_of(tab, ".shopfront.noodles li") == "too slow" and text_of(tab, ".word") == ""
  expect text_of(tab, "[role=timer]") == "25" and text_of(tab, ".advice").starts_with("Tea House")
}

test "a whole word is sewn when time runs out" {
  tab = open_game()
  type_letters(tab, "her")
  wait(30s)
  expect text_of(tab, ".words li") == "HER"
}

test "a word that's sewn at the last moment counts once" {
  tab = open_game()
  wait(24800ms)
  sew(tab, "her")
  wait(5s)
  expect text_of(tab, ".words li") == "HER"
}

test "a pause keeps the time and the word, whether it's asked for or the tab is hidden" {
  tab = open_game()
  type_letters(tab, "he")
  wait(5500ms)
  if each(true, false) { tab.click("Pause and rules") } else { tab.hide() }
  wait(1m)
  tab.show()
  tab.press("r")
  tab.click("Resume")
  expect text_of(tab, "[role=timer]") == "20" and text_of(tab, ".word") == "HE"
  wait(1s)
  tab.press("r")
  expect text_of(tab, "[role=timer]") == "19" and text_of(tab, ".word") == "HER"
}

test "pausing again and again doesn't hold the clock back" {
  tab = open_game()
  for _ in 0..12 {
    wait(90ms)
    tab.press("escape")
    tab.press("escape")
  }

  expect text_of(tab, "[role=timer]") == "24"
}

test "the hem burns for just the time that the quilt is in view, however that's broken up" {
  var rng = random.new(each(0..3)), left = 25_000
  tab = open_game()
  for _ in 0..8 {
    glimpse = rng.between(1, 700)
    wait(1ms * glimpse)
    left -= glimpse
    match rng.below(3) {
      0 => tab.press("escape")
      1 => tab.click("Pause and rules")
      else => tab.hide()
    }

    wait(1ms * rng.below(2000))
    tab.show()
    expect tab.attribute(css(".fuse"), "stroke-dasharray") == "{F64(left) / 25_000.0} 1"
    tab.click("Resume")
  }
}

test "Escape clears the word, then pauses, and then resumes" {
  tab = open_game()
  tab.press("h")
  for is_paused in [false, true, false] {
    tab.press("escape")
    expect tab.is_visible("Resume") == is_paused
  }
}

test "Escape pauses while the computer is choosing its word" {
  tab = open_game(rival: "Master")
  sew(tab, "tan")
  tab.press("escape")
  expect tab.is_visible("Resume")
}

// These moments span the player's stitches or lost turn, the computer's word and its stitches.
test "once a turn is over, Escape pauses at any moment, and costs no time on the next turn" {
  set_time_limit(120s)
  tab = open_game(rival: "Master")
  if each(true, false) {
    type_letters(tab, "tan")
    tab.press("enter")
  } else {
    tab.press("t")
    wait(25100ms)
  }

  wait(1s * each(0..5))
  tab.press("escape")
  wait(1m)
  tab.click("Resume")
  expect becomes_true(9s, () => text_of(tab, ".advice").starts_with("Noodle Bar"))
  expect tab.count(css(".words li")) == 2 and text_of(tab, "[role=timer]") == "25"
}

test "with reduced motion, a letter that just misses the clock doesn't begin the rival's word" {
  set_time_limit(120s)
  tab = open_game()
  tab.set_reduced_motion(true)
  type_letters(tab, "taken")
  wait(25400ms)
  tab.press("t")
  wait(3s)
  expect text_of(tab, ".words li") == "TAKEN" and text_of(tab, ".word") == ""
}

test "however a turn ends, the next second's keys and taps don't trace for the rival" {
  set_time_limit(120s)
  tab = open_game()
  tab.set_reduced_motion(each(false, true))
  (letters, presses_enter) = each(("her", true), ("her", false), ("he", false))
  type_letters(tab, letters)
  if presses_enter { tab.press("enter") } else { wait(25s) }
  wait(1s)

  // One of these letters glimmers for the rival, as the last lines show.
  type_letters(tab, "et")
  click_patch(tab, if letters == "her" { "o03" } else { "o2" })
  wait(2s)
  expect text_of(tab, ".advice").starts_with("Tea House") and text_of(tab, ".word") == ""
  type_letters(tab, "et")
  expect text_of(tab, ".word") != ""
}

test "a drag that outlasts its turn doesn't trace for the rival" {
  tab = open_game()
  point_at_patch(tab, "o0")
  tab.pointer_down()
  wait(27s)
  point_at_patch(tab, "o2")
  expect text_of(tab, ".advice").starts_with("Tea House") and text_of(tab, ".word") == ""
}

test "a press that's held on the last letter sews nothing, even as it lifts on the next turn" {
  set_time_limit(120s)
  tab = open_game()
  type_letters(tab, "her")
  point_at_patch(tab, "o031")
  tab.pointer_down()
  wait(5s)
  expect text_of(tab, ".word") == "HER" and text_of(tab, ".words li") == ""
  expect becomes_true(25s, () => text_of(tab, ".advice").starts_with("Tea House"))
  tab.pointer_up()
  expect text_of(tab, ".words li") == "HER" and distances(tab) == "8|3"
  expect text_of(tab, ".word") == "" and text_of(tab, ".advice").starts_with("Tea House")
}

test "at closing time the nearer sign wins" {
  set_time_limit(120s)
  tab = open_game()
  sew(tab, "hood")
  wait(lost_turn() * 22 + 1s)
  expect text_of(tab, ".turns") == "Last turn: nearer sign wins"
  wait(26s)
  expect tab.is_visible("The Tea House wins")

  // HOOD ends on o0232, which shares a corner with the sign on o02313.
  expect tab.is_visible("At closing time its sign was nearer, by 2 to 9.")
}

test "if nobody moves, it's a draw" {
  set_time_limit(120s)
  tab = open_game()
  wait(11m)
  expect tab.is_visible("A draw")
    and tab.is_visible("At closing time both signs were 5 steps away.")
}
