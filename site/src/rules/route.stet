// Plans where the kingdom will be on each turn.
import random { Rng }
import ./land { is_field }
import ./valley { Direction, Plot }

// This is even, so that both families get as many turns.
pub const turn_count = 24

// The kingdom arrives from the north, as far from one farmhouse as from the other.
const arrival: Plot = 14

// How far the columns of a route may add up to one side, and how many plots it has to pass over.
const greatest_lean = 4
const fewest_plots = 19

// Whether the kingdom moves by just one plot each turn, and always shades seven fields.
pub spec fn drifts(route: [Plot]) -> Bool {
  every turn, kingdom in route {
    (turn == 0 or valley.touches(route[turn - 1], kingdom)) and inner_plots.has(kingdom)
  }
}

// The plots from which the kingdom shades seven fields.
const inner_plots: List<Plot> = valley.plots.filter(kingdom => {
  valley.plots.count(plot => is_field(plot) and valley.is_shaded(plot, kingdom)) == 7
})

// A route that sees much of the valley, and favors neither side of it.
pub fn plan(edit rng: Rng) -> List<Plot> {
  claim result.size == turn_count
  claim drifts(result)
  claim -4 <= result.sum(plot => valley.spot(plot).column) <= 4

  loop {
    route = wander(edit rng)
    if route.size == turn_count and is_fair(route) { return route }
  }
}

fn is_fair(route: [Plot]) -> Bool {
  lean = route.sum(plot => valley.spot(plot).column)
  lean.abs() <= greatest_lean and Set.of(route).size >= fewest_plots
}

// The kingdom is too heavy to turn sharply, so this ends early if it drifts into a corner.
fn wander(edit rng: Rng) -> List<Plot> {
  claim drifts(result)

  var route: List<Plot> = [arrival]
  var heading = if rng.float() < 0.5 { Direction.southeast } else { Direction.southwest }
  while route.size < turn_count {
    // Each step keeps this, so it holds wherever the route ends.
    invariant drifts(route)

    ways = ways_on(route[route.size - 1], heading)
    if ways.is_empty() { break }
    (direction, plot) = ways[rng.below(ways.size)]
    heading = direction
    route.push(plot)
  }

  route
}

fn ways_on(from: Plot, heading: Direction) -> List<(Direction, Plot)> {
  claim every way in result { valley.touches(from, way.1) and inner_plots.has(way.1) }

  var ways = List<(Direction, Plot)>()
  for veer in -1..=1 {
    direction = Direction.all[(Int(heading) + veer).floor_mod(6)]
    plot = valley.step(from, direction) else continue
    if casts_whole_shadow(plot) { ways.push((direction, plot)) }
  }

  ways
}

fn casts_whole_shadow(kingdom: Plot) -> Bool {
  claim if result { inner_plots.has(kingdom) }

  valley.neighbors(kingdom).count(is_field) == 6
}

// Whether a route crosses the edge between two plots, in either direction.
pub fn crosses(route: [Plot], a: Plot, b: Plot) -> Bool {
  for ahead in 1..route.size {
    crossed = (route[ahead - 1], route[ahead])
    if crossed == (a, b) or crossed == (b, a) { return true }
  }

  false
}
