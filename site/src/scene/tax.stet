// A coin falls from the kingdom to each field that it pays for.
import ../rules/land { Land }
import ../rules/valley { Plot, plots }
import ./kingdom
import ./layout

pub view FallingCoins(land: Land, over: Plot) {
  gate = kingdom.position(over)

  for i, field in plots.filter(plot => land.is_taxed(plot, over)) key field {
    target = layout.center(field)

    <g class="payment" transform={target.translation()}>
      <g
        class="coin"
        style.--gate-x="{gate.x - target.x}px"
        style.--gate-y="{gate.y - target.y}px"
        style.animation-delay="{i * 45}ms"
      >
        <circle r="17" fill="#f9c838" stroke="#8f6208" stroke-width="2"/>
        <circle r="13" fill="none" stroke="#ffe9a3" stroke-width="2"/>
        <path d="M-7 6L-9-5L-3.5-1L0-8L3.5-1L9-5L7 6Z" fill="#a8740c"/>
      </g>
    </g>
  }
}
