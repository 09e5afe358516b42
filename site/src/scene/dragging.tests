import random
import test_tabs { BrowserTab, css, open_blank_tab }
import ../helpers { click_fields, field, first_game, wait_for_turn, word }

with test_tabs

fn move_over(tab: BrowserTab, plots: [Int]) {
  for plot in plots { tab.hover(field(plot)) }
}

test "a drag spells a word, goes back along it, and ends when it's let go" {
  tab = first_game()
  tab.resize(1200, 700)
  move_over(tab, [28])
  tab.pointer_down()
  move_over(tab, [19, 20, 21, 20, 13])
  tab.pointer_up()
  move_over(tab, [12])
  expect word(tab) == "TEET"
  click_fields(tab, [14])
  expect word(tab) == "TEETH"
}

test "a drag carries on from a tapped word, and skips the farmhouse" {
  tab = first_game()
  tab.resize(1200, 700)
  click_fields(tab, [20, 19])
  tab.pointer_down()
  move_over(tab, [18])
  tab.point_at(css("#valley"), 49.0, 435.0)
  tab.pointer_up()
  expect word(tab) == "EES"
}

test "a drag from anywhere but the last letter begins a new word" {
  tab = first_game()
  tab.resize(1200, 700)
  click_fields(tab, [28, 19, 20])
  move_over(tab, [12])
  tab.pointer_down()
  move_over(tab, [20, 13])
  tab.pointer_up()
  expect word(tab) == "WET"
}

test "a drag that runs on past eight letters keeps them" {
  tab = first_game()
  tab.resize(1200, 700)
  move_over(tab, [18])
  tab.pointer_down()
  move_over(tab, [19, 20, 21, 22, 23, 24, 25, 33, 41])
  tab.pointer_up()
  expect word(tab) == "SEEFGDEA"
}

test "a touch that's interrupted keeps its letters, and the next tap still counts" {
  tab = open_blank_tab()
  tab.add_touch_screen()
  tab.visit("/")
  tab.click("To the fields")
  tab.finger_down(field(28), 30.0, 30.0)
  for plot in [19, 20] { tab.finger_move(field(plot), 30.0, 30.0) }
  tab.cancel_touch()
  tab.tap(field(13))
  expect word(tab) == "TEET"
}

// Each move is a single jump to the middle of a plot.
fn sweep(tab: BrowserTab, plots: [Int]) {
  move_over(tab, plots[..1])
  tab.pointer_down()
  move_over(tab, plots[1..])
  tab.pointer_up()
}

test "a quick drag picks up the fields that it jumps over" {
  tab = first_game()
  tab.resize(1200, 700)
  sweep(tab, if each(true, false) { [18, 22] } else { [18, 20, 21, 22] })
  expect word(tab) == "SEEFG"
}

test "a quick drag back takes letters back, and leaves a word that can be claimed" {
  tab = first_game()
  tab.resize(1200, 700)
  sweep(tab, [18, 22, 20])
  expect word(tab) == "SEE"
  tab.click("Claim")
  wait_for_turn(tab, 2)
}

test "a drag's jump that slips between two fields picks neither" {
  tab = first_game()
  tab.resize(1200, 700)
  sweep(tab, [28, 19, 13])
  expect word(tab) == "TE"
}

test "a drag's first jump starts from where the pointer was pressed, not from the field's middle" {
  tab = first_game()
  tab.resize(1200, 700)

  // This is near the bottom of plot 19, so the line to 13 crosses 20.
  tab.point_at(css("#valley"), 175.0, 470.0)
  tab.pointer_down()
  move_over(tab, [13])
  tab.pointer_up()
  expect word(tab) == "EET"
}

// Drags along straight lines between these points, seen at least every `stride` units.
fn drag_along(tab: BrowserTab, points: [Point], stride: F64) -> Text {
  tab.point_at(css("#valley"), points[0].x, points[0].y)
  tab.pointer_down()
  for i in 1..points.size {
    (from, to) = (points[i - 1], points[i])
    steps = ((to.x - from.x).hypot(to.y - from.y) / stride).ceil().to_int_clamped(1, 1000)
    for step in 1..=steps {
      part = F64(step) / F64(steps)
      tab.point_at(css("#valley"), from.x + (to.x - from.x) * part, from.y + (to.y - from.y) * part)
    }
  }

  tab.pointer_up()
  spelled = word(tab)
  if not spelled.is_empty() { tab.click("Clear") }
  spelled
}

test "a drag spells the same word along the same line, however fast it goes" {
  set_time_limit(120s)
  (width, height) = each((1200, 700), (390, 760))
  tab = first_game()
  tab.resize(width, height)
  var rng = random.new(width)
  for _ in 0..8 {
    // It starts anywhere among the middle fields, and may run over a farmhouse or off the land.
    var points: List<Point> = [
      Point { x: 170.0 + 380.0 * rng.float(), y: 380.0 + 240.0 * rng.float() },
    ]

    for _ in 0..3 {
      last = points[points.size - 1]
      x = (last.x + 400.0 * rng.float() - 200.0).clamp(5.0, layout.width - 5.0)
      y = (last.y + 400.0 * rng.float() - 200.0).clamp(5.0, layout.height - 5.0)
      points.push(Point { x, y })
    }

    expect drag_along(tab, points, 1000.0) == drag_along(tab, points, 20.0)
  }
}
