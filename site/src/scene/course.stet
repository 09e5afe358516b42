// The kingdom's route, drawn on the ground.
import ../rules/route { crosses }
import ../rules/valley { Plot }
import ./layout
import ./past_word

// How far an arrow is nudged from the middle of its edge, along its own length or across it.
const along_distance = 5
const across_distance = 16

// The outline of one turn's shadow.
pub view ComingShadow(kingdom: Plot) {
  <g class="coming" transform={layout.center(kingdom).translation()}>
    <path class="backing" d={layout.flower}/>
    <path class="dashes" d={layout.flower}/>
  </g>
}

// The forecast's arrows.
pub view Course(forecast: [Plot]) {
  <Arrows kind="arrow" through={forecast}>
    view shape(from, to) {
      <path d="M-10-7.5L11 0L-10 7.5L-6 0Z" transform="translate({nudge_along(from, to)} 0)"/>
    }
  </Arrows>
}

// The arrows that go on from the end of a past turn's forecast.
pub view FurtherCourse(forecast: [Plot], further: [Plot], chain: [Plot]) {
  <Arrows kind="further" through={forecast.last_items(1) + further}>
    view shape(from, to) {
      <path
        d="M-11-3H0V-8.5L12 0L0 8.5V3H-11Z"
        transform="translate(0 {nudge_across(from, to, forecast, chain)})"
      />
    }
  </Arrows>
}

// Puts a shape on each edge that the kingdom crosses on its way through these plots. The shape is
// turned so that x is the way ahead, and y is to the kingdom's right.
view Arrows(kind: Literal, through: [Plot], shape: view(Plot, Plot)) {
  for at in 1..through.size {
    (from, to) = (through[at - 1], through[at])
    <g
      class={kind}
      transform="{layout.between(from, to).translation()} rotate({layout.bearing(from, to)})"
    >
      shape(from, to)
    </g>
  }
}

// How far forward an arrow goes, to get below the gold dots of the upper of its two fields.
fn nudge_along(from: Plot, to: Plot) -> Int {
  along_distance * (valley.spot(to).row - valley.spot(from).row)
}

// How far to its right an arrow goes, to keep clear of a field's number in the chain, or of the
// forecast's own arrow if the route has looped back to that edge.
fn nudge_across(from: Plot, to: Plot, forecast: [Plot], chain: [Plot]) -> Int {
  is_crowded =
    past_word.has_number_by_edge(chain, forecast, from, to) or crosses(forecast, from, to)
  if not is_crowded { return 0 }

  // An arrow's right is down the picture if it heads east, and up the picture if it heads west.
  (start, end) = (valley.spot(from), valley.spot(to))
  downward = if start.column < end.column { across_distance } else { -across_distance }

  // No number can be below a level arrow, or above a slanting one.
  if start.row == end.row { downward } else { -downward }
}
