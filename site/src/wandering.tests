// Long and careless sessions.
import test_tabs { css, open_tab }
import ./helpers { letters_drawn, open_game, position_of, sew, text_of, type_letters }

with test_tabs

test "following the glimmer blindly makes a word on every turn, however far from home it leads" {
  set_time_limit(180s)
  tab = open_game()
  for _ in 0..24 {
    while letters_drawn(tab, ".glimmer .tube").bytes.first() is some(letter) {
      type_letters(tab, "{Char(letter)}")
    }

    sew(tab, "")
    expect position_of(tab, ".needle") == (0.0, 0.0)
    expect tab.count(css("[d*=NaN], [transform*=NaN]")) == 0
  }

  expect tab.count(css(".words li:not(.missed)")) == 24 and tab.is_visible("Play again")
  expect tab.texts(css(".steps strong")).all(steps => (steps.to_int() else 0) > 20)

  // Both signs are one speck by now, but their tags don't cover each other.
  (noodles, tea) = (position_of(tab, ".tag.noodles"), position_of(tab, ".tag.tea"))
  expect 104.0 < (noodles.0 - tea.0).hypot(noodles.1 - tea.1) < 120.0
}

test "random clicks and keys break nothing" {
  set_time_limit(180s)
  tab = open_game(rival: "Tailor", is_muted: false)
  tab.run_random_steps(60)
}
