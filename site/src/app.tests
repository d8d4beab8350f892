import test_tabs { css, open_tab }
import ./rules/game { Game }
import ./rules/routes { walk }
import ./views/alphabet { tube_for }

with test_tabs

test "each patch shows its own letter" {
  tab = open_tab("/")
  for patch in [walk([]), walk([1]), walk([2, 3]), walk([3, 1, 2])] {
    drawn = tab.attribute(css("[data-patch='{patch.name()}'] .letter"), "d")
    expect drawn == tube_for(Game(7, :noodles).quilt.letter(patch))
  }
}
