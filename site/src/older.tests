// Games that the page kept before there were pulls.
import test_tabs { BrowserTab, becomes_true, css, open_blank_tab, wait }
import ./helpers { distances, pulls, text_of }

with test_tabs

const beast = `{"word":"BEAST","sides":[1,3,2,2,3]}`
const apt = `{"word":"APT","sides":[0,0,0]}`

fn open_older(turns: [Str], opponent: Str) -> BrowserTab {
  tab = open_blank_tab()
  tab.store(:local, "preferences", `{"is_muted":true}`)
  transcript = `{"seed":7,"opener":"noodles","turns":[` + turns.join(",") + `]}`
  terms = `"opponent":"` + opponent + `","pace":"steady","ms_left":25000`
  tab.store(
    :local,
    "game",
    `{"snapshot":{"transcript":` + transcript + "," + terms + `},"stamp":1}`,
  )
  tab.visit("/?quilt=7")
  tab.set_frame_rate(4)
  tab
}

test "an older game comes back with its words and its lost turns" {
  tab = open_older([beast, "null"], "friend")
  expect tab.is_visible("Resume") and distances(tab) == "9|10"
  expect text_of(tab, ".words li") == "BEAST|too slow"
}

test "the computer's word stands where it would now pull, through later reloads too" {
  set_time_limit(120s)
  tab = open_older([beast, apt], "apprentice")
  for _ in 0..2 {
    expect distances(tab) == "6|7" and text_of(tab, ".words li") == "BEAST|APT"
    expect pulls(tab) == "2 pulls|2 pulls"
    tab.click("Resume")
    tab.reload()
  }

  tab.click("Resume")
  expect becomes_true(27s, () => text_of(tab, ".shopfront.noodles li") == "BEAST|too slow")
  tab.reload()
  expect tab.is_visible("Resume") and text_of(tab, ".words li") == "BEAST|too slow|APT"
}

test "on its next turn, an older game's computer pulls like any other" {
  tab = open_older([beast], "master")
  tab.click("Resume")
  wait(6s)
  tab.reload()
  expect text_of(tab, ".words li") == "BEAST|pulled back" and distances(tab) == "5|5"
}

test "an older game has the pins that its words earned, and a new game after it is kept too" {
  tab = open_older([`{"word":"TAKEN","sides":[2,2,2,3,3]}`], "friend")
  expect tab.attribute(css(".pin.noodles"), "data-pinned") == "o2231"
  for button in ["Leave this game", "Play"] { tab.click(button) }
  tab.reload()
  expect tab.is_visible("Resume") and distances(tab) == "5|5"
}
