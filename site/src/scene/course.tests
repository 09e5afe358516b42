import json
import test_tabs { BoundingBox, BrowserTab, css, wait }
import ../helpers { choose_turn, first_game, seventh_turn, won_game }
import ../rules/record { Record }

with test_tabs

// The plots that one kind of arrow leads through, if each begins where the one before it ends.
fn path(tab: BrowserTab, kind: Str) -> List<Plot> {
  var plots = List<Plot>()
  for number in 1..=tab.count(css(".{kind}")) {
    (from, to) = crossing(tab.attribute(css(":nth-child({number} of .{kind})"), "transform"))
    if plots.is_empty() { plots.push(from) }
    expect plots.last() == from
    plots.push(to)
  }

  plots
}

fn crossing(transform: Text?) -> (Plot, Plot) {
  for from in valley.plots {
    for to in valley.neighbors(from) {
      place = layout.between(from, to).translation()
      if transform == "{place} rotate({layout.bearing(from, to)})" { return (from, to) }
    }
  }

  panic("that arrow isn't on an edge")
}

test "further arrows go on from a past forecast's end for five turns, or until the harvest" {
  tab = won_game()
  choose_turn(tab, 13)
  expect path(tab, "arrow") == [32, 24, 16, 9, 8] and path(tab, "further") == [8, 7, 13, 21, 30, 38]
  expect tab.count(css(".day")) == 5 and tab.count(css(".due")) == 35
  choose_turn(tab, 4)
  expect path(tab, "further") == [46, 53, 54, 48, 40, 32]
  choose_turn(tab, 9)
  expect path(tab, "further") == [32, 24, 16, 9, 8, 7]
  choose_turn(tab, 17)
  expect path(tab, "further") == [30, 38, 46, 53]
  choose_turn(tab, 19)
  expect path(tab, "further") == [46, 53]
  choose_turn(tab, 20)
  expect path(tab, "further") == [] and tab.count(css(".arrow")) == 4
}

test "during a game, there are further arrows only while looking back" {
  tab = seventh_turn()
  saved = tab.stored(:unsent, "shadow-tax")
  choose_turn(tab, 1)
  expect path(tab, "further") == [37, 38, 30, 21, 13, 7]
  tab.click("Back to the game")
  expect path(tab, "arrow") == [30, 21, 13, 7, 8] and path(tab, "further") == []
  expect tab.stored(:unsent, "shadow-tax") == saved
}

test "they stop where the present forecast does, even while a turn's coins are falling" {
  tab = seventh_turn()
  tab.click("Pass")
  choose_turn(tab, 6)
  expect path(tab, "further") == [7, 8]
  always(() => tab.count(css(".further")) == tab.count(css(".ledger b")) - 5, () => wait(10s))
  expect tab.count(css(".further")) == 3
}

test "a second try's stop there too" {
  tab = won_game()
  choose_turn(tab, 13)
  tab.click("Try again from here")
  tab.click("Try again")
  choose_turn(tab, 12)
  expect path(tab, "further") == [9, 8]
}

// The fewest pixels from the middle of a further arrow to the middle of one of these marks.
fn clearance(tab: BrowserTab, mark: Str) -> F64 {
  (arrows, marks) = (tab.bounding_boxes(css(".further")), tab.bounding_boxes(css(mark)))
  arrows.flat_map(a => marks.map(b => gap(a, b))).min() else panic("there's nothing to measure")
}

fn gap(a: BoundingBox, b: BoundingBox) -> F64 {
  (a.x - b.x + (a.width - b.width) / 2.0).hypot(a.y - b.y + (a.height - b.height) / 2.0)
}

// On turn 11 an arrow leaves a field past its number, and on turn 13 one arrives that way.
test "further arrows go over the chain and under the letters, and keep clear of its numbers" {
  set_time_limit(120s)
  tab = won_game()
  choose_turn(tab, each(11, 13))
  expect tab.count(css(".trail ~ .further")) == 5
  expect tab.count(css(".scenery:has(.further) ~ .field")) == 59
  expect clearance(tab, ".letter") > 30.0 and 18.0 < clearance(tab, ".step circle") < 30.0
}

// Valley 38's route crosses an edge twice in the same direction, and valley 41's comes back over
// one.
test "a further arrow stands beside the forecast's on an edge that they share" {
  set_time_limit(120s)
  (valley_number, turn) = each((38, 1), (41, 16))
  tab = first_game()
  tab.store(:unsent, "shadow-tax", json.encode(Record {
    valley_number,
    moves: List.filled(22, []),
  }))

  choose_turn(tab, turn)
  expect 12.0 < clearance(tab, ".arrow") < 20.0
}
