// The kingdom's route, drawn on the ground.
import ../rules/valley { Plot }
import ./layout

const step_aside = 16

// An arrow crosses each edge that the kingdom will cross, and one turn's shadow has an outline.
pub view Course(forecast: [Plot], outlined: Int) {
  if forecast.get(outlined) is some(kingdom) {
    <g class="coming" transform={layout.center(kingdom).translation()}>
      <path class="backing" d={layout.flower}/>
      <path class="dashes" d={layout.flower}/>
    </g>
  }
  for ahead in 1..forecast.size {
    (from, to) = (forecast[ahead - 1], forecast[ahead])
    <path
      class="arrow"
      d="M-7-9h6L7 0L-1 9h-6L0 0Z"
      transform="{layout.between(from, to).translation()} rotate({layout.bearing(from, to)})"
    />
  }
}

// The arrows that go on from the end of a past turn's forecast.
pub view FurtherCourse(forecast: [Plot], further: [Plot], chain: [Plot]) {
  route = forecast + further

  for ahead in forecast.size..route.size {
    (from, to) = (route[ahead - 1], route[ahead])
    <g
      class="further"
      transform="{layout.between(from, to).translation()} rotate({layout.bearing(from, to)})"
    >
      <path
        d="M-11-3H0V-8.5L12 0L0 8.5V3H-11Z"
        transform="translate(0 {sidestep(from, to, forecast, chain)})"
      />
    </g>
  }
}

// How far to its right an arrow goes, to keep clear of a field's number in the chain, or of the
// forecast's own arrow if the route has looped back to that edge.
fn sidestep(from: Plot, to: Plot, forecast: [Plot], chain: [Plot]) -> Int {
  if chain.has(to) and valley.step(to, :northwest) == from { return -step_aside }
  if chain.has(from) and valley.step(from, :northwest) == to { return step_aside }
  for ahead in 1..forecast.size {
    crossed = (forecast[ahead - 1], forecast[ahead])
    if crossed == (from, to) or crossed == (to, from) { return step_aside }
  }

  0
}
