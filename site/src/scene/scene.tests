import test_tabs { BrowserTab, css }
import ../helpers { choose_turn, click_fields, first_game, seventh_turn, won_game }
import ../rules/valley

with test_tabs

fn attribute(tab: BrowserTab, selector: Str, name: Str) -> Text {
  tab.attribute(css(selector), name) else panic("there's no such attribute")
}

test "the kingdom and its shadow are over this turn's plot" {
  tab = seventh_turn()
  expect attribute(tab, ".shadow", "style").contains("translate(360px, 500px)")
  expect attribute(tab, ".kingdom", "style").contains("translate(360px, ")
  expect tab.count(css(".soil.shaded")) == 7 and tab.count(css(".soil.shaded.rival")) == 1
}

test "the trail goes through a word's fields in order, and turns gold when it can be claimed" {
  tab = first_game()
  click_fields(tab, [12, 19])
  expect tab.count(css(".trail.is-word")) == 0
  click_fields(tab, [27])
  expect attribute(tab, ".trail.is-word path", "d") == "M208 380L170 440L132 500"
}

// Four plots have 24 sides, and these four share five edges.
test "a fence runs around the outside of a family's land" {
  fence = attribute(first_game(), ".fence.player", "d")
  expect fence.bytes.count(byte => byte == 'M') == 14 and fence.contains("M18 520L18 480")
}

// The plots that have one of these marks, in the order that they're drawn.
fn marked(tab: BrowserTab, mark: Str) -> List<Int> {
  List.filled_by(tab.count(css(".{mark}")), i => {
    place = attribute(tab, ":nth-child({i + 1} of .{mark})", "transform")
    valley.plots.find_where(plot => layout.center(plot).translation() == place) else -1
  })
}

test "an earlier word's fields are numbered in order, and those that it took have rings" {
  set_time_limit(120s)
  tab = won_game()
  choose_turn(tab, 20)
  expect attribute(tab, ".trail.rival path", "d") == "M284 620L246 560L322 560L398 560"
  expect marked(tab, "chain-number") == [45, 37, 38, 39]
    and tab.texts(css(".chain-number")) == ["1", "2", "3", "4"]
  expect marked(tab, "seized") == [45, 37, 38, 39] and tab.count(css("main.past")) == 1

  // DENIES took nothing, and FIN took two of BENEFIT's fields.
  choose_turn(tab, 1)
  expect marked(tab, "chain-number") == [5, 11, 19, 20, 12, 6] and marked(tab, "seized") == []
  choose_turn(tab, 6)
  expect marked(tab, "chain-number") == [52, 53, 47] and marked(tab, "seized") == [52, 53]
  tab.press("escape")
  expect tab.count(css(".chain-number, .seized, .trail, main.past")) == 0
}

test "a chain's number is at its field's upper left, or upper right if a forecast arrow is there" {
  tab = won_game()
  choose_turn(tab, 3)
  expect marked(tab, "chain-number") == [44, 37, 36, 28]
    and tab.texts(css(".chain-number")) == ["1", "2", "3", "4"]
  for i, x in ["-21", "21", "-21", "21"] {
    number = ":nth-child({i + 1} of .chain-number)"
    expect ["cx", "cy"].map(name => attribute(tab, "{number} > circle", name)) == [x, "-19"]
    expect ["x", "y"].map(name => attribute(tab, "{number} > text", name)) == [x, "-13"]
  }
}
