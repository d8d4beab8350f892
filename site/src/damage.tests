// A browser that has kept something wrong, or won't keep anything.
import test_tabs { open_tab }
import ./helpers { distances, kept_text, open_game, open_kept, play_turns, sew, text_of }

with test_tabs

// What the page kept after TAKEN on quilt 7, before there were pulls.
const sound = `{"snapshot":{"transcript":{"seed":7,"opener":"noodles","turns":[{"word":"TAKEN","sides":[2,2,2,3,3]}]},"opponent":"friend","pace":"steady","ms_left":20000},"stamp":1}`

// What it kept after BEAST and a pull, before words were used up.
const pulled = `{"snapshot":{"transcript":{"stet_version":2,"seed":7,"opener":"noodles","turns":[{"sewed":{"word":"BEAST","sides":[1,3,2,2,3]}},"pulled"],"turns_before_pulls":0},"opponent":"friend","pace":"steady","ms_left":20000},"stamp":1}`

// What it keeps of a game that had BEE, ONE and ONE by then.
const repeated = `{"snapshot":{"transcript":{"stet_version":3,"seed":7,"opener":"noodles","turns":[{"sewed":{"word":"BEE","sides":[1,1,1]}},{"sewed":{"word":"ONE","sides":[3,2,2]}},{"sewed":{"word":"ONE","sides":[1,2,3]}}],"turns_before_pulls":0,"turns_allowing_repeats":3},"opponent":"friend","pace":"steady","ms_left":20000},"stamp":1}`

// The page has to show its first screen, with the choice of rival intact, and keep the next game.
fn expect_passed_over(kept: Str) {
  tab = open_kept(kept, preferences: `{"opponent":"friend","pace":"steady","is_muted":true}`)
  expect not tab.is_visible("Resume")
  tab.click("Play")
  expect text_of(tab, ".keeper") == "Player one|Player two" and text_of(tab, ".words li") == ""
  tab.reload()
  expect tab.is_visible("Resume")
}

test "the sound game that these tests damage comes back" {
  tab = open_kept(sound)
  tab.click("Resume")
  expect distances(tab) == "1|9" and text_of(tab, "[role=timer]") == "20"
}

test "a game that's been cut off, or given a word that isn't there, is passed over" {
  tab = open_game()
  sew(tab, "taken")
  kept = kept_text(tab)
  tab.close()
  expect_passed_over(each(kept.first_bytes(kept.size / 2), kept.replace("TAKEN", "QUILT")))
}

test "a game that couldn't have been played is passed over" {
  (right, wrong) = each(
    ("20000", "25001"),
    ("20000", "-1"),
    ("20000", "9223372036854775807"),
    ("20000", "1e999"),
    ("steady", "brisk"),
    ("friend", "master"),
    ("noodles", "bakery"),
    (`"seed":7`, `"seed":8`),
    (`"seed":7`, `"seed":4294967303`),
    ("[2,2,", "[2,9223372036854775807,"),
    (`"turns"`, `"words"`),
  )
  expect_passed_over(sound.replace(right, wrong))
}

test "a game with a pull comes back" {
  tab = open_kept(pulled)
  tab.click("Resume")
  expect distances(tab) == "5|5" and text_of(tab, ".words li") == "BEAST|pulled back"
}

test "a game with a pull that wasn't allowed is passed over" {
  (right, wrong) = each(
    (`{"sewed":{"word":"BEAST","sides":[1,3,2,2,3]}},`, ""),
    (`"pulled"`, `"pulled","pulled"`),
    (`"pulled"`, `"lost",`.repeat(19) + `"pulled"`),
    (`"turns_before_pulls":0`, `"turns_before_pulls":2`),
    (`"turns_before_pulls":0`, `"turns_before_pulls":-1`),
  )
  expect_passed_over(pulled.replace(right, wrong))
}

test "a game with a word that was sewn again after it was used up is passed over" {
  allowing = each(-1, 0, 2, 3, 4)
  kept = repeated.replace(`repeats":3`, `repeats":` + "{allowing}")
  if allowing == 3 {
    expect distances(open_kept(kept)) == "12|10"
  } else {
    expect_passed_over(kept)
  }
}

test "what isn't a game at all is passed over, however large it is" {
  set_time_limit(120s)
  kept = each(
    "",
    "null",
    `{}`,
    `{"other":` + "[".repeat(100_000),
    sound.replace("}]", "}{",null".repeat(100_000)}]"),
    sound.replace("[2,", "[{"2,".repeat(100_000)}"),
  )
  expect_passed_over(kept)
}

test "with the storage full, a game plays to its end" {
  tab = open_tab("/?quilt=7")
  tab.set_frame_rate(4)
  tab.store(:local, "preferences", `{"opponent":"friend","is_muted":true}`)
  tab.set_storage_full(true)
  tab.click("Play")
  play_turns(tab, "taken tell gum")
  expect text_of(tab, "[role=alert] p") == "GUM brought the needle home on turn 3."
}

test "if the storage fills up, a reload takes back no word, and the game is kept once there's room" {
  tab = open_game()
  sew(tab, "taken")
  tab.set_storage_full(true)
  sew(tab, "tell")
  has_room = each(false, true)
  tab.set_storage_full(not has_room)
  tab.press("g")
  tab.reload()
  expect tab.is_visible("Resume") == has_room
  expect text_of(tab, ".words li") == if has_room { "TAKEN|TELL" } else { "" }
}
