// Words that have been sewn already.
import test_tabs { BrowserTab, css, open_tab, wait }
import ./helpers {
  click_patch, distances, glimmering, open_game, play_turns, reload_and_resume, sew, sew_traced,
  text_of, type_letters,
}

with test_tabs

fn after(turns: Str, seed: Int = 7) -> BrowserTab {
  tab = open_game(seed: seed)
  play_turns(tab, turns)
  tab
}

fn expect_sewn_already(tab: BrowserTab, word: Str, traced: Str) {
  expect text_of(tab, ".advice") == "{word} has been sewn already."
  expect text_of(tab, ".word") == traced
}

test "a patch that leads only to a used word is dark and refused, even after a reload" {
  set_time_limit(120s)
  tab = after("bee one")
  taps = each(false, true)
  for shop in ["Noodle Bar", "Tea House"] {
    expect distances(tab) == "9|7" and glimmering(tab) == "ARV"
    expect text_of(tab, ".advice").starts_with(shop)
    if taps { click_patch(tab, "o11221") } else { tab.press("o") }
    expect_sewn_already(tab, "ONE", "")
    if shop == "Tea House" { break }
    play_turns(tab, "-")
    reload_and_resume(tab)
  }
}

test "a used word can be traced on the way to a longer one, but nothing sews it" {
  set_time_limit(120s)
  tab = after("bee row")
  type_letters(tab, "bee")
  expect tab.count(css(".traced")) == 3 and glimmering(tab) == "PR" and distances(tab) == "9|1"
  expect_sewn_already(tab, "BEE", "BEE")
  expect tab.is_disabled("Sew")
  if each(false, true) { click_patch(tab, "o0313") } else { tab.press("enter") }
  wait(3s)
  expect_sewn_already(tab, "BEE", "BEE")
  sew(tab, "r")
  expect distances(tab) == "9|5" and text_of(tab, ".words li") == "BEE|BEER|ROW"
}

test "if time runs out on a used word, the turn is lost" {
  set_time_limit(120s)
  tab = after("bee row")
  type_letters(tab, "bee")
  play_turns(tab, "-")
  expect text_of(tab, ".shopfront.noodles li") == "BEE|too slow" and distances(tab) == "9|1"
}

test "a word that begins a used one is whole, and can't go on to it" {
  tab = after("hunk rode")
  type_letters(tab, "rod")
  expect distances(tab) == "7 → 9|4 → 2" and glimmering(tab) == ""
  tab.press("e")
  expect_sewn_already(tab, "RODE", "ROD")
  sew_traced(tab)
  expect distances(tab) == "9|2"
}

test "a used word has no count of paths, and the advice still offers a pull" {
  tab = after("hunk ease")
  type_letters(tab, "ease")
  expect tab.count(css(".paths")) == 0
  expect text_of(tab, ".advice") == "EASE has been sewn already. A pull is on offer."
  sew(tab, "l")
  expect distances(tab) == "15|15"
}

test "tracing a word doesn't use it up, and a new game starts afresh" {
  set_time_limit(120s)
  tab = open_game()
  type_letters(tab, "bee")
  tab.press("escape")
  play_turns(tab, "hunk ease < bee")
  expect distances(tab) == "7|4" and text_of(tab, ".shopfront.tea li") == "EASE|BEE"
  for button in ["Pause and rules", "Leave this game", "Play"] { tab.click(button) }
  sew(tab, "bee")
  expect text_of(tab, ".words li") == "BEE"
}

test "the master answers LOG with another word" {
  tab = open_game(rival: "Master", seed: 334)
  sew(tab, "log")
  wait(6s)
  expect text_of(tab, ".words li") == "LOG|LOB" and distances(tab) == "8|10"
}

// EAT was sewn before EAR, and the search finds it first too.
test "of several used words, the advice names the first in alphabetical order" {
  set_time_limit(120s)
  tab = after("and eat ear lost", seed: 3132)
  if each(false, true) { click_patch(tab, "o223123232131") } else { tab.press("e") }
  expect text_of(tab, ".advice").starts_with("EAR has been sewn already.")
}

// This R is beside the needle too, where it begins RAT.
test "a tap that would finish a used word is refused, and doesn't start the word again" {
  tab = after("star share", seed: 85)
  for patch in ["o221321", "o22132", "o2213", "o22131"] { click_patch(tab, patch) }
  expect_sewn_already(tab, "STAR", "STA")
}

test "in the middle of a word, a patch beside the needle that begins only a used one is refused" {
  tab = after("bee one")
  tab.press("r")
  click_patch(tab, "o11221")
  expect_sewn_already(tab, "ONE", "R")
}

test "a used word that isn't on the quilt here is refused like any other letters" {
  tab = after("bee one")
  tab.press("b")
  expect text_of(tab, ".advice") == "No known word here begins with B."
}

test "the rules say that a word is sewn only once" {
  expect text_of(open_tab("/"), ".guide li").contains("Each word can be sewn only once in a game.")
}
