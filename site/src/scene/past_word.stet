// Marks on the fields of an earlier turn's word.
import ../rules/route { crosses }
import ../rules/valley { Direction, Plot }
import ./layout

// A number stands this far to one side of its field's center, and this far above it.
const number_sideways = 21
const number_rise = 19

// A digit's baseline is this far below the middle of its circle.
const digit_drop = 6

// A ring around each field that the word took from the other family.
pub view Seized(fields: [Plot]) {
  for field in fields {
    <g class="seized" transform={layout.center(field).translation()}>
      <path class="backing" d={layout.hexagon}/>
      <path class="ring" d={layout.hexagon}/>
    </g>
  }
}

// Each field's place in the word, since a trail doesn't show which end it began at.
pub view ChainNumbers(chain: [Plot], forecast: [Plot]) {
  for i, field in chain key i {
    x = number_sideways * number_side(field, forecast).columns
    <g class="chain-number" transform={layout.center(field).translation()}>
      <circle cx={x} cy={-number_rise} r="11"/>
      <text x={x} y={digit_drop - number_rise}>"{i + 1}"</text>
    </g>
  }
}

// The edge that a field's number stands by, which has no arrow of the forecast. The kingdom can't
// turn sharply enough for one forecast to cross both of a field's upper edges.
pub fn number_side(field: Plot, forecast: [Plot]) -> Direction {
  is_taken = valley.step(field, :northwest) is some(other) and crosses(forecast, field, other)
  if is_taken { :northeast } else { :northwest }
}

// Whether one of the chain's numbers stands by the edge between two plots.
pub fn has_number_by_edge(chain: [Plot], forecast: [Plot], a: Plot, b: Plot) -> Bool {
  (chain.has(a) and valley.step(a, number_side(a, forecast)) == b)
    or (chain.has(b) and valley.step(b, number_side(b, forecast)) == a)
}
