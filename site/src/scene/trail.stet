// The line through the fields of a word that's being spelled.
import ../rules/land { Family }
import ../rules/valley { Plot }
import ./layout

pub view Trail(fields: [Plot], family: Family, is_word: Bool) {
  if fields.is_empty() { return }

  centers = fields.map(layout.center)

  <g class="trail {family.name}" class.is-word={is_word}>
    <path d={layout.open_path(centers)}/>
    for i, center in centers key i { <circle cx={center.x} cy={center.y} r="22"/> }
  </g>
}
