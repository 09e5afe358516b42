// The soil of each plot in its owner's color, the fences and the farmhouses.
import ../rules/land { Family, Land }
import ../rules/valley { Plot, plots }
import ./layout

pub view Ground(land: Land, kingdom: Plot?) {
  <path class="hedge" d={layout.border(plots)}/>
  for plot in plots {
    // The squares and remainders only scatter the tints and the angles, for a patchwork look.
    <g transform={layout.center(plot).translation()}>
      <path
        class="soil {land.owners[plot]?.name else "wild"} tint-{plot * plot % 7 % 3}"
        class.shaded={kingdom is some(over) and valley.is_shaded(plot, over)}
        d={layout.hexagon}
      />
      <path class="furrows" d={furrows} transform="rotate({plot * plot % 5 * 60 + 30})"/>
    </g>
  }
  for family in Family.all {
    <path class="fence {family.name}" d={layout.border(land.held_by(family))}/>
    <g class={family.name} transform={layout.center(family.farmhouse()).translation()}>
      <Farmhouse/>
    </g>
  }
}

const furrows = "M-19-25H19M-27-12.5H27M-31 0H31M-27 12.5H27M-19 25H19"

view Farmhouse() {
  <ellipse cy="19" rx="26" ry="5" fill="#0003"/>
  <path d="M9-10V-24H16V-4Z" fill="#806258"/>
  <path d="M-19 19V-3L0-20L19-3V19Z" fill="#fffaf0"/>
  <path class="roof" d="M-24 0L0-22L24 0"/>
  <path class="door" d="M-12 19V8a5 5 0 0 1 10 0V19Z"/>
  <path d="M4 3h9v9h-9Z" fill="#f6c343"/>
}
