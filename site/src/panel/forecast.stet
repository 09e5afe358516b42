// A small map for each turn of the forecast, with the tax that it would bring.
import ../rules/land { Family, Land }
import ../rules/valley { Plot, plots }
import ../scene/layout
import ../state/draft
import ../state/looking_back
import ../state/saved
import ../state/shown

const next_turn = 1
const whole_valley = layout.area(plots)

// How many turns ahead the shadow is outlined in the valley.
pub var outlined = next_turn

// The maps go as the harvest nears, and one that's gone never hears the pointer or the focus leave.
task forget_removed_day {
  run while @outlined >= shown.outlook.forecast.size

  @outlined = next_turn
}

pub view Forecast() {
  <section aria-labelledby="forecast-title">
    <h2 id="forecast-title">
      "Forecast "
      <small>
        if looking_back.is_open {
          "tax as the land stood"
        } else if draft.can_claim {
          "tax with your word"
        } else {
          "tax as the land stands"
        }
      </small>
    </h2>
    <div class="days">
      for ahead, kingdom in shown.outlook.forecast key ahead {
        <Day ahead={ahead} kingdom={kingdom} land={shown.forecast_land}/>
      }
    </div>
  </section>
}

view Day(ahead: Int, kingdom: Plot, land: Land) {
  (yours, theirs) = (land.tax_due(:player, kingdom), land.tax_due(:rival, kingdom))
  when = if ahead == 0 { "This turn" } else { "In {ahead.with_noun("turn", "turns")}" }

  <button
    class="day plain"
    class.outlined={ahead == @outlined}
    aria-label="{when}: {yours} for you, {theirs} for {saved.rival.title}"
    on.click={@outlined = ahead}
    on.focus={@outlined = ahead}
    on.blur={@outlined = next_turn}
    on.pointerenter={@outlined = ahead}
    on.pointerleave={@outlined = next_turn}
  >
    <span class="when">
      if ahead == 0 { "Now" } else { "+{ahead}" }
    </span>
    <svg viewBox={layout.ground_box} aria-hidden="true">
      <path class="wild" d={whole_valley}/>
      for family in Family.all {
        <path class="held {family.name}" d={layout.area(land.held_by(family))}/>
      }
      <path class="shade" d={layout.flower} transform={layout.center(kingdom).translation()}/>
    </svg>
    <span class="tax"><b class="player">"{yours}"</b><b class="rival">"{theirs}"</b></span>
  </button>
}
