import random

test "a line picks the plots that it crosses, in order, and none that it slips between" {
  expect plots_along(center(18), center(22)) == [18, 19, 20, 21, 22]
  expect plots_along(center(22), center(20)) == [22, 21, 20]
  expect plots_along(center(19), center(13)) == [19, 13]
  expect plots_along(center(19), center(19)) == [19]
  expect plots_along(Point { x: 0.0, y: 410.0 }, Point { x: width, y: 410.0 }) == []
}

// What a pointer picks if it's seen at every tenth of a unit.
fn crept_over(from: Point, to: Point) -> List<Plot> {
  steps = ((to.x - from.x).hypot(to.y - from.y) * 10.0).to_int_clamped(1, 100_000)
  var picked = List<Plot>()
  for step in 0..=steps {
    part = F64(step) / F64(steps)
    (x, y) = (from.x + (to.x - from.x) * part, from.y + (to.y - from.y) * part)
    under = plots.first_where(plot => (center(plot).x - x).hypot(center(plot).y - y) < 30.0)
    if under is some(plot) and picked.last() != plot { picked.push(plot) }
  }

  picked
}

// A line could graze a plot between two of those steps, so the lines are the same on every run.
test "a line picks what a pointer would by creeping along it" {
  set_time_limit(120s)
  var rng = random.new(each(0..200))
  from = Point { x: width * rng.float(), y: height * rng.float() }
  to = Point { x: width * rng.float(), y: height * rng.float() }
  expect plots_along(from, to) == crept_over(from, to)
}
