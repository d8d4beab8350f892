// A game that's brought back after a reload.
import test_tabs { BrowserTab, becomes_true, css, open_tab, wait }
import ./helpers {
  distances, glimmering, kept_text, letters_drawn, lost_turn, ms_left, open_game, open_kept,
  play_turns, position_of, position_of_patch, pull, pulls, reload_and_resume, sew, text_of,
  type_letters,
}

with test_tabs

test "a game comes back paused, as it stood, and is forgotten once it's won" {
  set_time_limit(120s)
  tab = open_game()
  sew(tab, "taken")
  sew(tab, "tell")
  expect becomes_true(11s, () => text_of(tab, "[role=timer]") == "15")
  type_letters(tab, "gu")
  tab.reload()
  expect tab.is_focused("Resume")
  wait(1m)
  tab.click("Resume")
  expect text_of(tab, ".turns") == "Closing in 22 turns" and distances(tab) == "3|13"
  expect text_of(tab, ".words li") == "TAKEN|TELL" and text_of(tab, ".word") == ""
  expect text_of(tab, "[role=timer]") is "15" | "14"
  expect text_of(tab, ".advice").starts_with("Noodle Bar")
  expect glimmering(tab) == "AGP"
  sew(tab, "gum")
  expect tab.is_visible("GUM brought the needle home on turn 3.")
  tab.reload()
  expect tab.is_visible("Play")
}

test "the letters, the signs and the needle come back where they were" {
  tab = open_game()
  for word in ["taken", "tell"][..each(0..=2)] { sew(tab, word) }
  var pictures = List<(Text, List<(F64, F64)>)>()
  for _ in 0..2 {
    marks = [".needle", ".sign.noodles .halo", ".tag.noodles", ".tag.tea"]
    pictures.push((letters_drawn(tab, ".letter"), marks.map(mark => position_of(tab, mark))))
    reload_and_resume(tab)
  }

  expect pictures[0] == pictures[1]
}

test "a word counts, on the path that was chosen, though the needle was still running" {
  tab = open_game()
  type_letters(tab, "taken")
  tab.click("2 paths")
  tab.press("enter")
  expect text_of(tab, ".advice") == "Sewing…"
  reload_and_resume(tab)
  expect text_of(tab, ".advice").starts_with("Tea House") and distances(tab) == "3|10"
  expect text_of(tab, ".shopfront.noodles li") == "TAKEN"
  expect text_of(tab, ".turns") == "Closing in 23 turns"
}

test "a whole word counts once the time is up, and the next turn has all of its own" {
  tab = open_game()
  type_letters(tab, "her")
  (waited, words, seconds) = each((24s, "", "1"), (25010ms, "HER", "25"))
  wait(waited)
  reload_and_resume(tab)
  expect text_of(tab, ".words li") == words and text_of(tab, "[role=timer]") == seconds
}

test "a winning word ends the game, though the needle was still running" {
  tab = open_game()
  sew(tab, "taken")
  sew(tab, "tell")
  type_letters(tab, "gum")
  tab.press("enter")
  tab.reload()
  expect tab.is_visible("Play")
}

// These moments are while it thinks, while it traces and while it sews.
test "the computer waits for Resume, and sews the word that it would have" {
  tab = open_game(rival: "Master")
  sew(tab, "taken")
  (waited, words) = each((500ms, "TAKEN"), (1500ms, "TAKEN"), (2500ms, "TAKEN|URN"))
  wait(waited)
  tab.reload()
  wait(1m)
  expect text_of(tab, ".words li") == words and text_of(tab, ".word") == ""
  tab.click("Resume")
  wait(5s)
  expect text_of(tab, ".words li") == "TAKEN|URN" and distances(tab) == "4|6"
}

test "a lost turn stays lost, and the rival, the pace and the opener are the game's own" {
  set_time_limit(120s)
  tab = open_tab("/?quilt=7")
  tab.set_frame_rate(4)
  tab.store(:local, "preferences", `{"opponent":"friend","pace":"brisk","is_muted":true}`)
  tab.click("Play")
  play_turns(tab, "taken tell gum")
  tab.click("Play again")
  tab.store(:local, "preferences", `{"opponent":"master","pace":"gentle","is_muted":true}`)
  wait(12100ms)
  expect text_of(tab, ".advice").starts_with("Out of time")
  reload_and_resume(tab)
  expect text_of(tab, ".shopfront.tea li") == "too slow" and distances(tab) == "5|5"
  expect text_of(tab, ".advice").starts_with("Noodle Bar") and text_of(tab, "[role=timer]") == "12"
  expect text_of(tab, ".turns") == "Closing in 23 turns"
  wait(lost_turn(clock: 12s) * 23 + 1s)
  expect tab.is_visible("A draw")
  tab.click("Play again")
  expect text_of(tab, ".advice").starts_with("Noodle Bar")
}

test "a game at 45 s a turn comes back with its time, and the next turn has all 45" {
  tab = open_tab("/?quilt=7")
  tab.set_frame_rate(4)
  tab.store(:local, "preferences", `{"opponent":"friend","is_muted":true}`)
  for button in ["45 s", "Play"] { tab.click(button) }
  expect text_of(tab, "[role=timer]") == "45"
  wait(5s)
  reload_and_resume(tab)
  expect text_of(tab, "[role=timer]") is "40" | "39"
  sew(tab, "bee")
  expect text_of(tab, ".advice").starts_with("Tea House") and text_of(tab, "[role=timer]") == "45"
}

test "a reload adds no time, loses a second at most, and loses none during a pause" {
  set_time_limit(120s)
  tab = open_game()
  var left = 25_000
  for glimpse in [0, 1, 99, 100, 101, 499, 950, 1000, 1050, 7777] {
    wait(1ms * glimpse)
    tab.reload()
    expect left - glimpse - 1000 <= ms_left(tab) <= left - glimpse
    left = ms_left(tab)
    wait(3s)
    tab.reload()
    expect ms_left(tab) == left
    tab.click("Resume")
  }
}

// A second tab sees what would be left if the first died without a chance to save.
test "what's kept never has more time than the clock, even between ticks" {
  set_time_limit(120s)
  _ = open_game()
  var left = 25_000
  for glimpse in [1, 98, 1, 950, 23_900] {
    wait(1ms * glimpse)
    left -= glimpse
    second = open_tab("/")
    expect left - 1000 <= ms_left(second) <= left
    second.close()
  }
}

test "reloads in a turn's last moments lose that turn, and no other" {
  tab = open_game()
  wait(24950ms)
  for _ in 0..each(1, 3) { tab.reload() }
  tab.click("Resume")
  wait(1500ms)
  expect text_of(tab, ".words li") == "too slow"
    and text_of(tab, ".advice").starts_with("Tea House")
}

test "another quilt's address leaves the game kept, and Leave this game forgets it" {
  set_time_limit(120s)
  tab = open_game()
  sew(tab, "taken")
  tab.visit("/?quilt=82")
  wait(30s)
  expect tab.is_visible("Play")
  tab.visit("/")
  expect tab.is_visible("Resume") and distances(tab) == "1|9"
  tab.click("Leave this game")
  tab.reload()
  expect tab.is_visible("Play")
}

test "Play on another quilt replaces the kept game" {
  tab = open_game()
  sew(tab, "taken")
  tab.visit("/?quilt=82")
  tab.click("Play")
  tab.visit("/?quilt=7")
  expect tab.is_visible("Play")
  tab.visit("/")
  expect tab.is_visible("Resume") and distances(tab) == "5|5"
}

test "a game comes back at its own address, even if that isn't its quilt's own number" {
  tab = open_game(seed: each(102_244_178, 999_999_999_999_999_999, -1))
  tab.reload()
  expect tab.is_visible("Resume")
}

// Where the needle, its patch's neighbors and the signs are, and all the letters in sight.
fn picture(tab: BrowserTab) -> (List<(F64, F64)>, Text) {
  patches = ["o", "o0", "o1", "o2", "o3"].map(name => position_of_patch(tab, name))
  marks = [".needle", ".tag.noodles", ".tag.tea"].map(mark => position_of(tab, mark))
  (patches + marks, letters_drawn(tab, ".letter"))
}

test "an aimed pull is called off, and one that's made comes to the same quilt from far away" {
  set_time_limit(180s)
  tab = open_game()
  play_turns(tab, "beast house crown answer mall aide wheel easel lilt aware newer")
  tab.press("left")
  reload_and_resume(tab)
  expect distances(tab) == "52|54" and pulls(tab) == "2 pulls|2 pulls"
  expect text_of(tab, ".advice").starts_with("Tea House")
  aimed_at = kept_text(tab)
  pull(tab)
  expect distances(tab) == "5|5" and pulls(tab) == "2 pulls|1 pull"
  swung = picture(tab)
  expect swung.0[0] == (0.0, 0.0)
  expect swung.0[1..5].all(((x, y)) => (x.hypot(y) - 485.9).abs() < 0.2)
  tab.close()

  again = open_kept(aimed_at)
  again.click("Resume")
  for key in ["left", "enter"] { again.press(key) }
  wait(1s)
  expect text_of(again, ".advice") == "Pulling back…"
  reload_and_resume(again)
  expect distances(again) == "5|5" and pulls(again) == "2 pulls|1 pull" and picture(again) == swung
}

test "an aimed pull counts once the time is up, and the next turn has all of its own" {
  set_time_limit(120s)
  tab = open_game()
  sew(tab, "beast")
  tab.press("left")
  (waited, words, seconds) = each((24200ms, "BEAST", "1"), (25010ms, "BEAST|pulled back", "25"))
  wait(waited)
  reload_and_resume(tab)
  expect text_of(tab, ".words li") == words and text_of(tab, "[role=timer]") == seconds
}

// These moments are while it thinks, while it aims and while it pulls.
test "the computer makes the pull that it would have" {
  set_time_limit(120s)
  tab = open_game(rival: "Tailor")
  sew(tab, "beast")
  (waited, words) = each((500ms, "BEAST"), (2s, "BEAST"), (3s, "BEAST|pulled back"))
  wait(waited)
  tab.reload()
  expect text_of(tab, ".words li") == words and tab.count(css(".way")) == 0
  tab.click("Resume")
  wait(6s)
  expect text_of(tab, ".words li") == "BEAST|pulled back" and distances(tab) == "5|5"
}
