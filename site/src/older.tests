// Games that the page kept before there were pulls, or before words were used up.
import test_tabs { BrowserTab, becomes_true, css, wait }
import ./helpers { distances, glimmering, open_kept, pulls, resume_in_new_tab, sew, text_of }

with test_tabs

const beast = `{"word":"BEAST","sides":[1,3,2,2,3]}`
const apt = `{"word":"APT","sides":[0,0,0]}`

fn open_older(turns: [Str], opponent: Str) -> BrowserTab {
  open_transcript(7, `{"seed":7,"opener":"noodles","turns":[` + turns.join(",") + `]}`, opponent)
}

// Each of `words` is a word and its sides, as the page kept them while they could be repeated.
fn open_with_repeats(seed: Int, words: [(Str, Str)], opponent: Str) -> BrowserTab {
  turns = words.map(((word, sides)) => `{"sewed":{"word":"` + word + `","sides":[` + sides + `]}}`)
  start = `{"stet_version":2,"seed":` + "{seed}" + `,"opener":"noodles","turns":[`
  open_transcript(seed, start + turns.join(",") + `],"turns_before_pulls":0}`, opponent)
}

fn open_transcript(seed: Int, transcript: Str, opponent: Str) -> BrowserTab {
  terms = `"opponent":"` + opponent + `","pace":"steady","ms_left":25000`
  kept = `{"snapshot":{"transcript":` + transcript + "," + terms + `},"stamp":1}`
  open_kept(kept, address: "/?quilt={seed}")
}

test "an older game comes back with its words and its lost turns" {
  tab = open_older([beast, "null"], "friend")
  expect tab.is_visible("Resume") and distances(tab) == "9|10"
  expect text_of(tab, ".words li") == "BEAST|too slow"
}

test "the computer's word stands where it would now pull, through later reloads too" {
  set_time_limit(120s)
  tab = open_older([beast, apt], "apprentice")
  for _ in 0..2 {
    expect distances(tab) == "6|7" and text_of(tab, ".words li") == "BEAST|APT"
    expect pulls(tab) == "2 pulls|2 pulls"
    tab.click("Resume")
    tab.reload()
  }

  tab.click("Resume")
  expect becomes_true(27s, () => text_of(tab, ".shopfront.noodles li") == "BEAST|too slow")
  tab.reload()
  expect tab.is_visible("Resume") and text_of(tab, ".words li") == "BEAST|too slow|APT"
}

test "the computer's word stands when an older game catches up, and after a reload" {
  set_time_limit(120s)
  first = open_older([beast, apt], "apprentice")
  second = resume_in_new_tab(address: "/?quilt=7")
  expect becomes_true(35s, () => text_of(second, ".shopfront.tea li") == "APT|AIL")
  second.close()
  first.click("Resume")
  expect first.is_visible("Paused") and distances(first) == "7|9"
  expect text_of(first, "dialog p").contains("It’s turn 5,")
  first.click("Resume")
  first.reload()
  expect distances(first) == "7|9" and text_of(first, ".words li") == "BEAST|too slow|APT|AIL"
}

test "on its next turn, an older game's computer pulls like any other" {
  tab = open_older([beast], "master")
  tab.click("Resume")
  wait(6s)
  tab.reload()
  expect text_of(tab, ".words li") == "BEAST|pulled back" and distances(tab) == "5|5"
}

test "an older game has the pins that its words earned, and a new game after it is kept too" {
  tab = open_older([`{"word":"TAKEN","sides":[2,2,2,3,3]}`], "friend")
  expect tab.attribute(css(".pin.noodles"), "data-pinned") == "o2231"
  for button in ["Leave this game", "Play"] { tab.click(button) }
  tab.reload()
  expect tab.is_visible("Resume") and distances(tab) == "5|5"
}

test "an older game comes back with one word in it twice" {
  tab = open_with_repeats(7, [("BEE", "1,1,1"), ("ONE", "3,2,2"), ("ONE", "1,2,3")], "friend")
  expect tab.is_visible("Resume") and distances(tab) == "12|10"
  expect text_of(tab, ".words li") == "BEE|ONE|ONE"
}

test "the computer's repeated word stands, through later reloads too" {
  tab = open_with_repeats(334, [("LOG", "2,1,3"), ("LOG", "1,1,0")], "master")
  expect distances(tab) == "6|8" and text_of(tab, ".words li") == "LOG|LOG"
  tab.click("Resume")
  sew(tab, "ram")
  tab.reload()
  expect tab.is_visible("Resume") and text_of(tab, ".words li") == "LOG|RAM|LOG"
}

test "an older game's words are used up from then on" {
  tab = open_with_repeats(7, [("BEE", "1,1,1"), ("ONE", "3,2,2")], "friend")
  tab.click("Resume")
  expect glimmering(tab) == "ARV"
}

test "an older game that offered only a used word gets another, which outlasts a reload" {
  tab = open_with_repeats(3224, [("ASH", "0,3,2"), ("OUR", "1,3,1")], "friend")
  tab.click("Resume")
  sew(tab, "viola")
  tab.reload()
  expect tab.is_visible("Resume") and text_of(tab, ".words li") == "ASH|VIOLA|OUR"
}
