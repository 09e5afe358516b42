import test_tabs { BrowserTab, css }
import ../helpers { click_fields, first_game, seventh_turn }

with test_tabs

fn attribute(tab: BrowserTab, selector: Str, name: Str) -> Text {
  tab.attribute(css(selector), name) else panic("there's no such attribute")
}

test "the kingdom and its shadow are over this turn's plot" {
  tab = seventh_turn()
  expect attribute(tab, ".shadow", "style").contains("translate(360px, 500px)")
  expect attribute(tab, ".kingdom", "style").contains("translate(360px, ")
  expect tab.count(css(".soil.shaded")) == 7 and tab.count(css(".soil.shaded.rival")) == 1
}

test "the trail goes through a word's fields in order, and turns gold when it can be claimed" {
  tab = first_game()
  click_fields(tab, [12, 19])
  expect tab.count(css(".trail.is-word")) == 0
  click_fields(tab, [27])
  expect attribute(tab, ".trail.is-word path", "d") == "M208 380L170 440L132 500"
}

// Four plots have 24 sides, and these four share five edges.
test "a fence runs around the outside of a family's land" {
  fence = attribute(first_game(), ".fence.player", "d")
  expect fence.bytes.count(byte => byte == 'M') == 14 and fence.contains("M18 520L18 480")
}
