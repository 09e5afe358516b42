// Marks on the fields of an earlier turn's word.
import ../rules/valley { Plot }
import ./layout

// A ring around each field that the word took from the other family.
pub view Seized(fields: [Plot]) {
  for field in fields {
    <g class="seized" transform={layout.center(field).translation()}>
      <path class="backing" d={layout.hexagon}/>
      <path class="ring" d={layout.hexagon}/>
    </g>
  }
}

// Each field's place in the word, since a trail doesn't show which end it began at.
pub view Steps(fields: [Plot]) {
  for i, field in fields key i {
    <g class="step" transform={layout.center(field).translation()}>
      <circle cx="-21" cy="-19" r="11"/>
      <text x="-21" y="-13">"{i + 1}"</text>
    </g>
  }
}
