// An old page of a game that has been played on since. test/cached_pages.mjs tries the
// pages that Back and Forward return to as they were left, which a page test can't.
import random
import test_tabs { BrowserTab, css, open_tab, wait }
import ./helpers {
  as_kept, distances, follow_glimmer, kept_text, open_game, open_kept, play_turns,
  position_of_patch, pulls, resume_in_new_tab, sew, text_of, type_letters, wandered,
}

with test_tabs

const kept_without_first_stamp = `{"snapshot":{"transcript":{"stet_version":3,"seed":7,"opener":"noodles","turns":[{"sewed":{"word":"BEE","sides":[1,1,1]}}],"turns_before_pulls":0,"turns_allowing_repeats":0},"opponent":"friend","pace":"steady","ms_left":25000},"stamp":1337718006655}`

fn paused_after_bee() -> BrowserTab {
  tab = open_game()
  sew(tab, "bee")
  tab.press("escape")
  tab
}

fn play_elsewhere(turns: Str) {
  tab = resume_in_new_tab()
  play_turns(tab, turns)
  tab.close()
}

test "a paused tab catches up with its game, and stays paused until it's resumed again" {
  set_time_limit(120s)
  first = paused_after_bee()
  play_elsewhere("row beer")
  if each(false, true) { first.press("escape") } else { first.click("Resume") }
  wait(3s)
  expect first.is_visible("Paused") and distances(first) == "9|5"
  expect text_of(first, ".words li") == "BEE|BEER|ROW"
  expect text_of(first, "dialog p").ends_with(
    "It’s turn 4, and the Tea House plays next. The Noodle Bar is 9 steps away, and the Tea House 5."
  )
  first.click("Resume")
  expect not first.is_visible("Paused") and text_of(first, ".advice").starts_with("Tea House")
  first.press("escape")
  expect first.count(css("dialog .guide")) == 1
  first.reload()
  expect distances(first) == "9|5"
}

test "catching up calls off the pull that a paused tab had aimed" {
  set_time_limit(120s)
  first = open_game()
  sew(first, "beast")
  first.press("left")
  first.click("Pause and rules")
  play_elsewhere("< hero")
  first.click("Resume")
  expect first.is_visible("Paused") and pulls(first) == "2 pulls|1 pull"
  expect text_of(first, "dialog p").ends_with(
    "It’s turn 4, and the Tea House plays next. The Noodle Bar is 8 steps away, and the Tea House 2."
  )
  first.click("Resume")
  expect not first.is_visible("Paused") and distances(first) == "8|2"
  expect first.count(css(".way")) == 0 and first.is_disabled("Sew")
}

test "a game that the Tea House opened after Play again catches up too" {
  set_time_limit(120s)
  first = open_game()
  play_turns(first, "taken tell gum")
  expect text_of(first, ".turns") == "The shops are shut"
  first.click("Play again")
  first.click("Pause and rules")
  play_elsewhere("her")
  first.click("Resume")
  expect text_of(first, ".shopfront.tea li") == "HER"
  expect text_of(first, "dialog p").ends_with(
    "It’s turn 2, and the Noodle Bar plays next. The Noodle Bar is 8 steps away, and the Tea House 3."
  )
}

test "a paused tab catches up though it was frozen, and heard nothing" {
  first = paused_after_bee()
  elsewhere = open_kept(kept_text(first), browser: "other")
  elsewhere.click("Resume")
  type_letters(elsewhere, "row")
  elsewhere.press("enter")
  first.store(:local, "game", kept_text(elsewhere), is_heard: false)
  first.click("Resume")
  expect first.is_visible("Paused") and distances(first) == "9|1"
}

test "a tab catches up with the time that was used, and keeps its word if the other only looked" {
  first = open_game()
  type_letters(first, "he")
  first.click("Pause and rules")
  second = open_tab("/")
  is_resumed = each(false, true)
  if is_resumed { second.click("Resume") }
  wait(10s)
  second.hide()
  first.click("Resume")
  expect first.is_visible("Paused") == is_resumed
  expect text_of(first, ".word, [role=timer]") == if is_resumed { "|15" } else { "HE|25" }
}

test "a tab takes the time of a clock that's still running elsewhere, and stops only for a turn" {
  set_time_limit(120s)
  first = open_game()
  type_letters(first, "her")
  second = open_tab("/")
  (waited, words, seconds) = each((10s, "", "15"), (29500ms, "HER", "22"))
  wait(waited)
  second.click("Resume")
  expect second.is_visible("Paused") == (words != "") and text_of(second, ".words li") == words
  expect text_of(second, "[role=timer]") == seconds
  if words == "" { return }
  wait(2s)
  second.click("Resume")
  expect not second.is_visible("Paused") and text_of(second, "[role=timer]") == "20"
}

test "a tab that's ahead of the kept game goes on from its own turns" {
  set_time_limit(120s)
  first = open_game()
  second = resume_in_new_tab()
  sew(second, "bee")
  second.press("escape")
  first.press("h")
  first.close()
  second.click("Resume")
  expect not second.is_visible("Paused")
  second.reload()
  expect text_of(second, ".words li") == "BEE"
}

test "a game that was kept before tabs caught up is one game in every tab" {
  first = open_kept(kept_without_first_stamp, address: "/?quilt=7")
  play_elsewhere("row")
  first.click("Resume")
  expect first.is_visible("Paused") and text_of(first, ".words li") == "BEE|ROW"
}

test "a game that was begun separately is another game, even with the same quilt and words" {
  set_time_limit(120s)
  first = paused_after_bee()
  second = open_game()
  play_turns(second, "bee row")
  second.close()
  first.click("Resume")
  expect not first.is_visible("Paused") and distances(first) == "7|4"
  first.reload()
  expect distances(first) == "7|4"
}

test "a game that's begun by Play again is another game than the one before it" {
  set_time_limit(120s)
  first = open_game()
  sew(first, "taken")
  first.press("escape")
  second = resume_in_new_tab(address: "/?quilt=7")
  play_turns(second, "tell gum")
  second.click("Play again")
  second.close()
  first.click("Resume")
  expect not first.is_visible("Paused") and distances(first) == "1|9"
}

test "when Back loads the page again, it shows the game as it's kept, or the first screen" {
  set_time_limit(120s)
  (opening, rest, steps) = each(("bee", "row beer", "9|5"), ("taken", "tell gum", ""))
  tab = open_game()
  sew(tab, opening)
  tab.visit("/")
  tab.click("Resume")
  play_turns(tab, rest)
  tab.back()
  expect distances(tab) == steps and tab.is_visible(if steps == "" { "Play" } else { "Paused" })
}

// The kept game's turns, as they're written. A later state of the game begins with the same text.
fn kept_turns(tab: BrowserTab) -> Text {
  kept = tab.stored(:local, "game") else return ""
  (kept.cut_text(`"turns":[`).1 else panic("it has turns")).cut_text(`],"turns_before`).0
}

fn turns_shown(tab: BrowserTab) -> Int { tab.count(css(".words li")) }

test "however a person goes between tabs, resuming one takes back no turn of its game" {
  set_time_limit(180s)
  var rng = random.new(each(0..6))
  rival = rng.choice(["A friend", "Apprentice"]) else panic("there are two")

  // Each tab goes with the number of the game that it shows.
  var tabs = [(open_game(rival: rival), 0)].list(), kept_game = 0
  for step in 1..=9 {
    for (tab, _) in tabs { tab.hide() }
    if step == 1 or rng.chance(0.2) { tabs.push((open_tab("/"), kept_game)) }
    if rng.chance(0.1) {
      tabs.push((open_game(rival: rival), step))
      tabs[tabs.size - 1].0.hide()
      kept_game = step
    }

    (tab, game) = rng.choice(tabs) else panic("a tab is open")
    (kept, shown) = (kept_turns(tab), turns_shown(tab))
    tab.show()
    tab.set_frame_rate(4)
    if rng.chance(0.5) { tab.press("escape") } else { tab.click("Resume") }
    if game != kept_game {
      expect not tab.is_visible("Paused") and turns_shown(tab) == shown
    }

    if turns_shown(tab) != shown { expect tab.is_visible("Paused") }
    if tab.is_visible("Paused") { tab.click("Resume") }
    expect not tab.is_visible("Paused")
    if game == kept_game { expect kept_turns(tab).starts_with(kept) }
    kept_game = game

    // The tab may be left with half a word, with its needle running, or on the computer's turn.
    for _ in 0..8 { follow_glimmer(tab) }
    if rng.chance(0.8) { tab.press("enter") }
    wait(1ms * rng.below(4000))
    if tab.stored(:local, "game") is none { return }
  }
}

test "a tab catches up from the first turn to the last, however far the game has wandered" {
  set_time_limit(120s)
  game = wandered(23)
  tab = open_kept(as_kept(wandered(0), :steady, 25_000))
  tab.store(:local, "game", as_kept(game, :steady, 9000))
  tab.click("Resume")
  expect tab.is_visible("Paused") and turns_shown(tab) == 23
  tab.click("Resume")
  wait(1s)
  expect position_of_patch(tab, game.needle.name()) == (0.0, 0.0)
  expect text_of(tab, "[role=timer]") == "8" and tab.count(css("[d*=NaN], [transform*=NaN]")) == 0
}
