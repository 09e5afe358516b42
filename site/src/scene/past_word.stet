// Marks on the fields of an earlier turn's word.
import ../rules/valley { Plot }
import ./course
import ./layout

// A ring around each field that the word took from the other family.
pub view Seized(fields: [Plot]) {
  for field in fields {
    <g class="seized" transform={layout.center(field).translation()}>
      <path class="backing" d={layout.hexagon}/>
      <path class="ring" d={layout.hexagon}/>
    </g>
  }
}

// Each field's place in the word, since a trail doesn't show which end it began at.
pub view Steps(fields: [Plot], forecast: [Plot]) {
  for i, field in fields key i {
    x = 21 * course.number_side(field, forecast).columns
    <g class="step" transform={layout.center(field).translation()}>
      <circle cx={x} cy="-19" r="11"/>
      <text x={x} y="-13">"{i + 1}"</text>
    </g>
  }
}
