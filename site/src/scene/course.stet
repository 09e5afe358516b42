// The forecast, drawn on the ground.
import ../rules/valley { Plot }
import ./layout

// An arrow crosses each edge that the kingdom will cross, and one turn's shadow has an outline.
pub view Course(forecast: [Plot], outlined: Int) {
  if forecast.get(outlined) is some(kingdom) {
    <g class="coming" transform={layout.center(kingdom).translation()}>
      <path class="backing" d={layout.flower}/>
      <path class="dashes" d={layout.flower}/>
    </g>
  }
  for ahead in 1..forecast.size {
    (from, to) = (forecast[ahead - 1], forecast[ahead])
    <path
      class="arrow"
      d="M-7-9h6L7 0L-1 9h-6L0 0Z"
      transform="{layout.between(from, to).translation()} rotate({layout.bearing(from, to)})"
    />
  }
}
