// Where things go in the picture, in the units of its viewBox.
import ../rules/valley { Direction, Plot, plots }

pub const width = 720.0
pub const height = 804.0

// A viewBox for the plots alone.
pub const ground_box = "14 216 692 568"

// A plot is a little flatter than a regular hexagon, so that the ground seems to lie under the sky.
const half_width = 38.0
const half_height = 40.0
const middle = Point { x: 360.0, y: 500.0 }

// How near a drag has to come to a plot's center. It's short of the edges, so that a drag can cut a
// corner without picking up a letter.
const reach = 30.0

pub data Point { x: F64, y: F64 }

// These go clockwise, so that each Direction's edge runs from its own corner to the next.
const corners = [
  Point { x: half_width, y: -half_height / 2.0 },
  Point { x: half_width, y: half_height / 2.0 },
  Point { x: 0.0, y: half_height },
  Point { x: -half_width, y: half_height / 2.0 },
  Point { x: -half_width, y: -half_height / 2.0 },
  Point { x: 0.0, y: -half_height },
]

// The path of one plot, and that of the shadow's seven, each centered on the origin.
pub const hexagon = closed_path(corners)
pub const flower = closed_path(flower_corners())

pub fn center(plot: Plot) -> Point {
  spot = valley.spot(plot)
  middle.plus(offset(spot.column, spot.row))
}

// The plots that a pointer picks as it goes in a straight line, in the order that it meets them.
pub fn plots_along(from: Point, to: Point) -> List<Plot> {
  plots
    .filter(plot => comes_within_reach(center(plot), from, to))
    .sorted_by(plot => center(plot).minus(from).dot(to.minus(from)))
}

fn comes_within_reach(target: Point, from: Point, to: Point) -> Bool {
  (line, ahead, behind) = (to.minus(from), target.minus(from), target.minus(to))
  if ahead.dot(line) <= 0.0 { return ahead.length() < reach }
  if behind.dot(line) >= 0.0 { return behind.length() < reach }

  // The line is nearest somewhere between its ends.
  (line.x * ahead.y - line.y * ahead.x).abs() < reach * line.length()
}

fn offset(columns: Int, rows: Int) -> Point {
  Point { x: F64(columns) * half_width, y: F64(rows) * half_height * 1.5 }
}

fn Point.plus(self, other: Point) -> Point { Point { x: @x + other.x, y: @y + other.y } }

fn Point.minus(self, other: Point) -> Point { Point { x: @x - other.x, y: @y - other.y } }

fn Point.dot(self, other: Point) -> F64 { @x * other.x + @y * other.y }

fn Point.length(self) -> F64 { @x.hypot(@y) }

pub fn Point.translation(self) -> Text { "translate({@x} {@y})" }

// The middle of the edge that two plots share.
pub fn between(a: Plot, b: Plot) -> Point {
  Point { x: (center(a).x + center(b).x) / 2.0, y: (center(a).y + center(b).y) / 2.0 }
}

// In degrees, clockwise from east.
pub fn bearing(from: Plot, to: Plot) -> F64 {
  (center(to).y - center(from).y).atan2(center(to).x - center(from).x).to_degrees().round()
}

pub fn open_path(points: [Point]) -> Text {
  "M" + points.map(point => "{point.x} {point.y}").join("L")
}

fn closed_path(points: [Point]) -> Text { open_path(points) + "Z" }

fn flower_corners() -> List<Point> {
  var outline = List<Point>()
  for direction in Direction.all {
    petal = offset(direction.columns, direction.rows)
    for turn in 5..=7 {
      outline.push(petal.plus(corners[(Int(direction) + turn) % 6]))
    }
  }

  outline
}

// A path that covers these plots.
pub fn area(covered: [Plot]) -> Text {
  covered.map(plot => closed_path(corners.map(corner => center(plot).plus(corner)))).join("")
}

// A path along every edge between these plots and the rest of the world.
pub fn border(inside: [Plot]) -> Text {
  var path = ""
  for plot in inside {
    for side, direction in Direction.all {
      if valley.step(plot, direction) is some(next) and inside.has(next) { continue }
      ends = [corners[side], corners[(side + 1) % 6]]
      path.add(open_path(ends.map(corner => center(plot).plus(corner))))
    }
  }

  path
}
