// Pins and pulls on the page. These play on quilt 7, where BEAST leaves the needle lost.
import test_tabs { BrowserTab, css }
import ./helpers { distances, open_game, position_of, sew, text_of }

with test_tabs

fn pulls(tab: BrowserTab) -> Text { text_of(tab, ".pulls") }

fn pinned(tab: BrowserTab, shop: Str) -> Text? { tab.attribute(css(".pin.{shop}"), "data-pinned") }

test "both pins start on the needle's patch, and a shop's nearer word moves its own" {
  tab = open_game()
  expect pulls(tab) == "2 pulls left|2 pulls left"
  expect position_of(tab, ".pin.noodles .head") == (-245.0, 245.0)
  expect position_of(tab, ".pin.tea .head") == (245.0, 245.0)
  sew(tab, "taken")
  expect distances(tab) == "1|9" and pinned(tab, "noodles") == "o2231" and pinned(tab, "tea") == "o"
  (x, y) = position_of(tab, ".pin.noodles .head")
  expect x.hypot(y) < 350.0
}
