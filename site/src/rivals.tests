import test_tabs { becomes_true, css, open_blank_tab, open_tab, wait }
import ./helpers {
  distances, open_game, play_turns, position_of_patch, pulls, sew, text_of, type_letters,
}

with test_tabs

test "the computer plays itself on the first screen, and Play cuts it off in mid-swing" {
  tab = open_tab("/?quilt=7")
  tab.set_frame_rate(4)
  expect becomes_true(5s, () => tab.count(css(".spent")) > 1)
  expect text_of(tab, ".word") == "TAKEN"
  tab.click("Play")
  wait(5s)
  expect text_of(tab, ".keeper") == "You|Apprentice" and text_of(tab, ".steps strong") == "5|5"
  expect text_of(tab, ".word") == "" and position_of_patch(tab, "o") == (0.0, 0.0)
}

test "with reduced motion the first screen keeps still, but the computer plays in a real game" {
  set_time_limit(120s)
  tab = open_blank_tab()
  tab.set_reduced_motion(true)
  tab.visit("/?quilt=7")
  tab.set_frame_rate(4)
  wait(20s)
  expect text_of(tab, ".word") == "" and position_of_patch(tab, "o") == (0.0, 0.0)
  tab.click(css("button", showing: "Master"))
  tab.click("Play")
  sew(tab, "taken")
  expect text_of(tab, ".advice") == "The Tea House is choosing a word…"
  expect becomes_true(6s, () => text_of(tab, ".shopfront.tea li") == "URN")
  expect distances(tab) == "4|6"
}

test "the computer answers, and neither keys nor a pause change its word" {
  var answers = Set<Text>()
  for meddles in [false, true] {
    tab = open_game(rival: "Master")
    sew(tab, "tan")
    if meddles {
      type_letters(tab, "abcdefghijklmnopqrstuvwxyz")
      expect text_of(tab, ".word") == ""
      expect becomes_true(3s, () => text_of(tab, ".word").size == 2)
      tab.click("Pause and rules")
      wait(1m)
      expect text_of(tab, ".word").size == 2
      tab.click("Resume")
    }

    wait(8s)
    expect tab.count(css(".words li")) == 2 and text_of(tab, ".advice").starts_with("Noodle Bar")
    answers.add(text_of(tab, ".shopfront.tea li"))
    tab.close()
  }

  expect answers.size == 1
}

test "the rival and the pace are remembered" {
  tab = open_tab("/")
  tab.click(css("button", showing: "Tailor"))
  tab.click("12 s")
  tab.reload()
  tab.click("Play")
  expect text_of(tab, ".keeper") == "You|Tailor" and text_of(tab, "[role=timer]") == "12"
}

test "a rival can be chosen even if the choice can't be saved" {
  tab = open_tab("/")
  tab.set_storage_full(true)
  tab.click(css("button", showing: "A friend"))
  tab.click("Play")
  expect text_of(tab, ".keeper") == "Player one|Player two"
}

test "leaving a game while the needle runs gives a clean start" {
  tab = open_game()
  type_letters(tab, "her")
  tab.click("Sew")
  tab.click("Pause and rules")
  tab.click("Leave this game")
  tab.click("Play")
  wait(3500ms)
  expect tab.count(css(".words li")) == 0 and text_of(tab, "[role=timer]") == "22"
}

// The apprentice sometimes notices the best word too, so this adds up several games.
test "the master drags the needle nearer its sign than the apprentice does" {
  set_time_limit(120s)
  var steps = [0, 0]
  for i, rival in ["Master", "Apprentice"] {
    for opening in ["taken", "bog", "ant", "heap"] {
      tab = open_game(rival: rival)
      sew(tab, opening)
      wait(8s)
      steps[i] += (text_of(tab, ".shopfront.tea strong").to_int() else panic("it's a number"))
      tab.close()
    }
  }

  expect steps[0] < steps[1]
}

test "each computer aims a pull for a while, which keys don't disturb, and then makes it" {
  set_time_limit(120s)
  tab = open_game(rival: each("Apprentice", "Tailor", "Master"))
  sew(tab, "beast")
  tab.press("left")
  expect distances(tab) == "9|10"
  expect becomes_true(2s, () => distances(tab) == "9 → 5|10 → 5")
  for key in ["backspace", "h", "enter"] { tab.press(key) }
  wait(1s)
  expect text_of(tab, ".advice") == "The Tea House is aiming a pull at its pin…"
  expect tab.count(css(".way")) == 5 and not tab.is_visible("Back to pin")
  wait(4s)
  expect distances(tab) == "5|5" and text_of(tab, ".words li") == "BEAST|pulled back"
  expect pulls(tab) == "2 pulls|1 pull"
}

test "only the apprentice pulls when it's nearer home, and none does from eight steps" {
  set_time_limit(120s)
  (rival, opening, answer, steps) = each(
    ("Apprentice", "ankle>", "pulled back", "5|5"),
    ("Tailor", "ankle>", "APT", "7|6"),
    ("Master", "ankle>", "APT", "7|6"),
    ("Apprentice", "ankle", "TAR", "10|9"),
  )
  tab = open_game(rival: rival)
  play_turns(tab, opening)
  wait(6s)
  expect text_of(tab, ".shopfront.tea li") == answer and distances(tab) == steps
}
