// How each purse grew over the game.
import ../rules/game { Turn }
import ../rules/land { Family }
import ../scene/layout { Point }
import ../wording { name_of }

const turn_width = 14.0
const chart_height = 150.0

pub view PurseChart(turns: [Turn]) {
  (yours, theirs) = (total(turns, :player), total(turns, :rival))
  top = max(1, max(yours, theirs))
  leader = if yours >= theirs { Family.player } else { Family.rival }
  right = F64(turns.size) * turn_width

  <svg viewBox="-4 -20 444 194" role="img" aria-label="How the two purses grew, turn by turn">
    <path class="axis" d="M0 {chart_height}H{right}V0"/>
    <text y={chart_height + 18.0}>"Spring"</text>
    <text x={right} y={chart_height + 18.0} text-anchor="end">"Harvest"</text>
    for family in Family.all {
      points = growth(turns, family, top)
      end = points[turns.size]

      <g class={family.name}>
        <path class="wash" d="{layout.open_path(points)}V{chart_height}Z"/>
        <path class="growth" d={layout.open_path(points)}/>
        <circle cx={end.x} cy={end.y} r="5"/>
        // The labels lean apart, so that they don't collide after a close game.
        <text class="total" x={end.x + 10.0} y={end.y + if family == leader { -3.0 } else { 12.0 }}>
          "{name_of(family)} {total(turns, family)}"
        </text>
      </g>
    }
  </svg>
}

fn total(turns: [Turn], family: Family) -> Int { turns.sum(turn => turn.tax.of(family)) }

fn growth(turns: [Turn], family: Family, top: Int) -> List<Point> {
  List.filled_by(turns.size + 1, done => {
    share = F64(total(turns[..done], family)) / F64(top)
    Point { x: F64(done) * turn_width, y: (chart_height * (1.0 - share)).round() }
  })
}
