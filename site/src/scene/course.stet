// The kingdom's route, drawn on the ground.
import ../rules/valley { Direction, Plot }
import ./layout

const step_aside = 16

// The outline of one turn's shadow.
pub view ComingShadow(kingdom: Plot) {
  <g class="coming" transform={layout.center(kingdom).translation()}>
    <path class="backing" d={layout.flower}/>
    <path class="dashes" d={layout.flower}/>
  </g>
}

// An arrow crosses each edge that the kingdom will cross.
pub view Course(forecast: [Plot]) {
  for ahead in 1..forecast.size {
    (from, to) = (forecast[ahead - 1], forecast[ahead])
    <g
      class="arrow"
      transform="{layout.between(from, to).translation()} rotate({layout.bearing(from, to)})"
    >
      <path d="M-10-7.5L11 0L-10 7.5L-6 0Z" transform="translate({step_down(from, to)} 0)"/>
    </g>
  }
}

// How far forward an arrow goes, to get below the gold dots of the upper of its two fields.
fn step_down(from: Plot, to: Plot) -> Int { 5 * (valley.spot(to).row - valley.spot(from).row) }

// The arrows that go on from the end of a past turn's forecast.
pub view FurtherCourse(forecast: [Plot], further: [Plot], chain: [Plot]) {
  route = forecast + further

  for ahead in forecast.size..route.size {
    (from, to) = (route[ahead - 1], route[ahead])
    <g
      class="further"
      transform="{layout.between(from, to).translation()} rotate({layout.bearing(from, to)})"
    >
      <path
        d="M-11-3H0V-8.5L12 0L0 8.5V3H-11Z"
        transform="translate(0 {sidestep(from, to, forecast, chain)})"
      />
    </g>
  }
}

// How far to its right an arrow goes, to keep clear of a field's number in the chain, or of the
// forecast's own arrow if the route has looped back to that edge.
fn sidestep(from: Plot, to: Plot, forecast: [Plot], chain: [Plot]) -> Int {
  meets_number = (chain.has(from) and valley.step(from, number_side(from, forecast)) == to)
    or (chain.has(to) and valley.step(to, number_side(to, forecast)) == from)
  if not meets_number and not crosses(forecast, from, to) { return 0 }

  // A level arrow steps down the picture and a slanting one steps up it, where no number can be.
  (start, end) = (valley.spot(from), valley.spot(to))
  if (start.row == end.row) == (start.column < end.column) { step_aside } else { -step_aside }
}

// The edge that a field's number in the chain stands by, which has no arrow of the forecast. The
// kingdom can't turn sharply enough for one forecast to cross both of a field's upper edges.
pub fn number_side(field: Plot, forecast: [Plot]) -> Direction {
  is_taken = valley.step(field, :northwest) is some(other) and crosses(forecast, field, other)
  if is_taken { :northeast } else { :northwest }
}

// Whether a route crosses the edge between two plots, in either direction.
fn crosses(route: [Plot], a: Plot, b: Plot) -> Bool {
  for ahead in 1..route.size {
    crossed = (route[ahead - 1], route[ahead])
    if crossed == (a, b) or crossed == (b, a) { return true }
  }

  false
}
