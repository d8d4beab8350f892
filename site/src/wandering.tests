// Long and careless sessions.
import test_tabs { BrowserTab, css, wait }
import ./helpers {
  as_kept, distances, follow_glimmer, glimmering, open_game, open_kept, position_of,
  position_of_patch, sew, sew_traced, text_of, wandered,
}
import ./rules/game { Game }

with test_tabs

test "following the glimmer blindly makes a word on every turn, however far from home it leads" {
  set_time_limit(180s)
  tab = open_game()
  for _ in 0..24 {
    while glimmering(tab) != "" { follow_glimmer(tab) }
    sew_traced(tab)
    expect position_of(tab, ".needle") == (0.0, 0.0)
    expect tab.count(css("[d*=NaN], [transform*=NaN]")) == 0
  }

  expect tab.count(css(".words li:not(.missed)")) == 24 and tab.is_visible("Play again")
  expect tab.texts(css(".steps strong")).all(steps => (steps.to_int() else 0) > 20)

  // Both signs are one speck by now, but their tags don't cover each other.
  (noodles, tea) = (position_of(tab, ".tag.noodles"), position_of(tab, ".tag.tea"))
  expect 104.0 < (noodles.0 - tea.0).hypot(noodles.1 - tea.1) < 120.0
}

fn resume_with_sound(game: Game) -> BrowserTab {
  tab = open_kept(as_kept(game, :brisk, 3000), preferences: `{"is_muted":false}`)
  tab.click("Resume")
  tab
}

test "a game comes back on its last turn, however far it has wandered, and can be finished" {
  set_time_limit(120s)
  game = wandered(23)
  expect game.needle.depth() > 100
  tab = resume_with_sound(game)
  expect position_of_patch(tab, game.needle.name()) == (0.0, 0.0)
  expect tab.count(css("[d*=NaN], [transform*=NaN]")) == 0
  expect distances(tab) == "{game.steps_from_home(:noodles)}|{game.steps_from_home(:tea)}"
  sew(tab, game.moves()[0].word)
  expect tab.is_visible("Play again") and tab.stored(:local, "game") is none
}

test "the longest pull is over in four seconds, however few frames there are" {
  set_time_limit(120s)
  game = wandered(19)
  expect game.way_to_pin().size > 80
  tab = resume_with_sound(game)
  tab.set_frame_rate(each(2, 10))
  tab.press("left")
  tab.press("enter")
  for _ in 0..20 {
    expect tab.count(css("[d*=NaN], [transform*=NaN]")) == 0
    (x, y) = position_of(tab, ".needle")
    expect x.hypot(y) < 900.0
    wait(200ms)
  }

  expect text_of(tab, ".turns") == "Closing in 4 turns"
  expect position_of_patch(tab, game.pins.tea.name()) == (0.0, 0.0)
}

test "random clicks and keys break nothing" {
  set_time_limit(180s)
  tab = open_game(rival: "Tailor", is_muted: false)
  tab.run_random_steps(60)
}
