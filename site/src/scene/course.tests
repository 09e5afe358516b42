import test_tabs { BoundingBox, BrowserTab, css, wait }
import ../helpers {
  choose_turn, click_fields, first_game, in_game, moves_of, only_passes, saved_text, seventh_turn,
  teeth, try_again_from, won_game,
}
import ../rules/game { Game }
import ../rules/record { Record, ValleyNumber }
import ../rules/rival { Rival }

with test_tabs

// The plots that one kind of arrow leads through, if each begins where the one before it ends.
fn path(tab: BrowserTab, kind: Str) -> List<Plot> {
  var plots = List<Plot>()
  for number in 1..=tab.count(css(".{kind}")) {
    (from, to) = crossing(tab.attribute(css(":nth-child({number} of .{kind})"), "transform"))
    if plots.is_empty() { plots.push(from) }
    expect plots.last() == from
    plots.push(to)
  }

  plots
}

fn crossing(transform: Text?) -> (Plot, Plot) {
  for from in valley.plots {
    for to in valley.neighbors(from) {
      place = layout.between(from, to).translation()
      if transform == "{place} rotate({layout.bearing(from, to)})" { return (from, to) }
    }
  }

  panic("that arrow isn't on an edge")
}

test "further arrows go on from a past forecast's end for five turns, or until the harvest" {
  tab = won_game()
  choose_turn(tab, 13)
  expect path(tab, "arrow") == [32, 24, 16, 9, 8] and path(tab, "further") == [8, 7, 13, 21, 30, 38]
  expect tab.count(css(".day")) == 5 and tab.count(css(".due")) == 35
  choose_turn(tab, 4)
  expect path(tab, "further") == [46, 53, 54, 48, 40, 32]
  choose_turn(tab, 9)
  expect path(tab, "further") == [32, 24, 16, 9, 8, 7]
  choose_turn(tab, 17)
  expect path(tab, "further") == [30, 38, 46, 53]
  choose_turn(tab, 19)
  expect path(tab, "further") == [46, 53]
  choose_turn(tab, 20)
  expect path(tab, "further") == [] and tab.count(css(".arrow")) == 4
}

test "during a game, there are further arrows only while looking back" {
  tab = seventh_turn()
  saved = saved_text(tab)
  choose_turn(tab, 1)
  expect path(tab, "further") == [37, 38, 30, 21, 13, 7]
  tab.click("Back to the game")
  expect path(tab, "arrow") == [30, 21, 13, 7, 8] and path(tab, "further") == []
  expect saved_text(tab) == saved
}

test "further arrows stop where the present forecast does, even while a turn's coins are falling" {
  tab = seventh_turn()
  tab.click("Pass")
  choose_turn(tab, 6)
  expect path(tab, "further") == [7, 8]
  always(() => tab.count(css(".further")) == tab.count(css(".ledger b")) - 5, () => wait(10s))
  expect tab.count(css(".further")) == 3
}

test "further arrows stop where the present forecast does in a second try" {
  tab = won_game()
  try_again_from(tab, 13)
  choose_turn(tab, 12)
  expect path(tab, "further") == [9, 8]
}

// The least distance from the middle of an arrow to the middle of one of these marks, in the units
// of the picture.
fn clearance(tab: BrowserTab, arrow: Str, mark: Str) -> F64 {
  (arrows, marks) = (tab.bounding_boxes(css(arrow)), tab.bounding_boxes(css(mark)))
  gaps = arrows.flat_map(a => marks.map(b => gap(a, b)))
  pixels = gaps.min() else panic("there's nothing to measure")
  pixels * layout.width / tab.bounding_box(css("#valley")).width
}

fn gap(a: BoundingBox, b: BoundingBox) -> F64 {
  (a.x - b.x + (a.width - b.width) / 2.0).hypot(a.y - b.y + (a.height - b.height) / 2.0)
}

// On turn 11 an arrow leaves a field past its number, and on turn 13 one arrives that way.
test "further arrows go over the chain and under the letters, and keep clear of its numbers" {
  set_time_limit(120s)
  tab = won_game()
  choose_turn(tab, each(11, 13))
  expect tab.count(css(".trail ~ .further")) == 5
  expect tab.count(css(".scenery:has(.further) ~ .field")) == 59
  expect clearance(tab, ".further", ".letter") > 30.0
    and 18.0 < clearance(tab, ".further", ".chain-number circle") < 30.0
}

// Valley 38's route crosses an edge twice in the same direction, and valley 41's comes back over
// one.
test "a further arrow stands beside the forecast's on an edge that they share" {
  set_time_limit(120s)
  (valley_number, turn) = each((38, 1), (41, 16))
  tab = in_game(only_passes(22, valley_number))
  choose_turn(tab, turn)
  expect 12.0 < clearance(tab, ".further", ".arrow") < 20.0
}

test "a crowded further arrow goes down the picture if it's level, and up if it slants" {
  from = valley.middle
  for to in valley.neighbors(from) {
    across = nudge_across(from, to, [from, to], [])
    drop = F64(across) * layout.bearing(from, to).to_radians().cos()
    expect across.abs() == 16 and (drop > 0.0) == (to is 29 | 31)
    expect nudge_across(from, to, [], []) == 0
  }
}

// A number is 12 from its middle to its rim, and an arrow is 11 from its middle to its tip.
fn expect_four_plain_arrows(tab: BrowserTab) {
  expect tab.count(css(".trail ~ .arrow")) == 4
  if tab.count(css(".chain-number")) > 0 {
    expect clearance(tab, ".arrow", ".chain-number circle") > 23.0
  }
}

test "TEETH hides none of the arrows, as it's spelled or when it's looked back at" {
  set_time_limit(120s)
  tab = first_game()
  tab.resize(each(1280, 390), 800)
  click_fields(tab, teeth)
  expect path(tab, "arrow") == [14, 13, 20, 28, 37]
  expect_four_plain_arrows(tab)
  tab.click("Claim")
  wait(2s)
  choose_turn(tab, 1)
  expect tab.texts(css(".chain-number")) == ["1", "2", "3", "4", "5"]
  expect_four_plain_arrows(tab)
}

test "the chains and numbers of PUCE, CUMIN, SELF and the hint FIRES hide none of the arrows" {
  set_time_limit(120s)
  tab = won_game()
  for turn in [3, 7, 10, 9] {
    choose_turn(tab, turn)
    if turn == 9 { tab.click("Show the hint") }
    expect_four_plain_arrows(tab)
  }
}

// Both families play as Silas would, so their words follow the route. These two routes loop.
test "on every turn, no scenery is over an arrow, and the marks keep out of each other's way" {
  set_time_limit(5m)
  valley_number = each(38, 41)
  var game = Game(valley_number)
  for _ in 0..22 { game.play(Rival.silas.choose(game.outlook())) }
  tab = in_game(Record { valley_number, moves: moves_of(game) })
  for turn in 1..=19 {
    choose_turn(tab, turn)
    expect clearance(tab, ".arrow", ".chain-number circle") > 23.0
    expect clearance(tab, ".arrow", ".letter") > 27.0 and clearance(tab, ".arrow", ".due") > 11.0
    expect clearance(tab, ".further", ".chain-number circle") > 18.0
    expect clearance(tab, ".further", ".arrow") > 15.0
    expect tab.count(css(".arrow ~ :not(.arrow)")) == 0
  }
}

test "no chain's number stands by an edge that the forecast crosses" (valley_number: ValleyNumber) {
  var game = Game(valley_number)
  while not game.is_over() {
    forecast = game.outlook().forecast
    for at in 1..forecast.size {
      (from, to) = (forecast[at - 1], forecast[at])
      expect valley.step(from, past_word.number_side(from, forecast)) != to
      expect valley.step(to, past_word.number_side(to, forecast)) != from
    }

    game.play([])
  }
}
