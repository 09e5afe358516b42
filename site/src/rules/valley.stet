// The valley is a hexagon of 61 six-sided plots, which are numbered in reading order. Two of them
// have the farmhouses, and the rest are fields.
//
//            0   1   2   3   4
//          5   6   7   8   9  10
//       11  12  13  14  15  16  17
//     18  19  20  21  22  23  24  25
//   26  27  28  29  30  31  32  33  34
//     35  36  37  38  39  40  41  42
//       43  44  45  46  47  48  49
//         50  51  52  53  54  55
//           56  57  58  59  60

pub const plot_count = 61
const radius = 4

pub type Plot = Int where 0 <= it < plot_count

pub const west_end: Plot = 26
pub const middle: Plot = 30
pub const east_end: Plot = 34

// A position, measured from the middle of the valley. Columns are half a plot wide, since each row
// is shifted by that much from the one above.
pub data Spot { column: Int, row: Int }

// These are in clockwise order.
pub table Direction | columns: Int | rows: Int {
  east              | 2            | 0
  southeast         | 1            | 1
  southwest         | -1           | 1
  west              | -2           | 0
  northwest         | -1           | -1
  northeast         | 1            | -1
}

pub const plots: List<Plot> = list_plots()
const spots: List<Spot> = list_spots()
const neighbor_lists: List<List<Plot>> = plots.map(a => plots.filter(b => touches(a, b)))

fn list_plots() -> List<Plot> {
  var all = List<Plot>()
  for plot in 0..plot_count { all.push(plot) }
  all
}

fn list_spots() -> List<Spot> {
  var all = List<Spot>()
  for row in -radius..=radius {
    reach = 2 * radius - row.abs()
    for column in -reach..=reach by 2 { all.push(Spot { column, row }) }
  }

  all
}

pub fn spot(plot: Plot) -> Spot { spots[plot] }

// Whether two plots share an edge.
pub fn touches(a: Plot, b: Plot) -> Bool {
  across = (spot(a).column - spot(b).column).abs()
  down = (spot(a).row - spot(b).row).abs()
  (across == 2 and down == 0) or (across == 1 and down == 1)
}

pub proof fn touching_is_mutual(a: Plot, b: Plot) {
  claim touches(a, b) == touches(b, a)
  claim not touches(a, a)
}

// The fewest steps from one plot to another.
pub fn distance(a: Plot, b: Plot) -> Int {
  across = (spot(a).column - spot(b).column).abs()
  down = (spot(a).row - spot(b).row).abs()
  max(down, (across + down) / 2)
}

pub fn neighbors(plot: Plot) -> [Plot] {
  claim every other in 0..plot_count { result.has(other) == touches(plot, other) }

  neighbor_lists[plot]
}

// The next plot in a direction, or none at the edge of the valley.
pub fn step(from: Plot, direction: Direction) -> Plot? {
  target = Spot {
    column: spot(from).column + direction.columns,
    row: spot(from).row + direction.rows,
  }

  neighbors(from).first_where(plot => spot(plot) == target)
}

// The kingdom darkens the plot that it's over, and those around it.
pub fn is_shaded(plot: Plot, kingdom: Plot) -> Bool { plot == kingdom or touches(plot, kingdom) }

// The game's claims use `plots`, `touches` and `is_shaded`, as its code does, so they wouldn't
// notice a slip in those. This checks them against the map at the top, by the plots' numbers alone.
pub proof fn agrees_with_the_map(a: Plot, b: Plot) {
  claim plots == range_list(0, 61)
  claim touches(a, b) == (is_just_before(a, b) or is_just_before(b, a))
  claim is_shaded(a, b) == (a == b or touches(a, b))
}

// Whether the map has b next on the right of a, or just below it on either side.
spec fn is_just_before(a: Plot, b: Plot) -> Bool {
  if row_on_map(a) == row_on_map(b) { return b == a + 1 }
  shorter_row = if row_on_map(a) < 4 { 5 + row_on_map(a) } else { 12 - row_on_map(a) }
  row_on_map(b) == row_on_map(a) + 1 and shorter_row <= b - a <= shorter_row + 1
}

spec fn row_on_map(plot: Plot) -> Int {
  [5, 11, 18, 26, 35, 43, 50, 56].count(row_start => row_start <= plot)
}
