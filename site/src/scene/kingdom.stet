// The floating kingdom, and the shadow that it casts.
import ../rules/valley { Plot }
import ./layout { Point }

// The kingdom stays above the horizon, so that it never hides a letter.
pub fn position(over: Plot) -> Point {
  Point { x: layout.center(over).x, y: 118.0 + 3.0 * F64(valley.spot(over).row) }
}

pub view Shadow(over: Plot) {
  ground = layout.center(over)
  sky = position(over)

  <linearGradient id="gloom" x2="0" y2="1">
    <stop offset="0" stop-color="#2b2457" stop-opacity="0.3"/>
    <stop offset="0.4" stop-color="#2b2457" stop-opacity="0.08"/>
    <stop offset="1" stop-color="#2b2457" stop-opacity="0"/>
  </linearGradient>
  <path
    class="drifting"
    d="M-96 0H96L114 1H-114Z"
    fill="url(#gloom)"
    style.transform="translate({sky.x}px, {sky.y + 6.0}px) scaleY({ground.y - sky.y})"
  />
  <path
    class="shadow drifting"
    d={layout.flower}
    style.transform="translate({ground.x}px, {ground.y}px)"
  />
}

// After the harvest it's over no plot, and it sails off toward the horizon.
pub view Kingdom(over: Plot?) {
  (sky, size) = if over is some(plot) {
    (position(plot), 1.0)
  } else {
    (Point { x: 500.0, y: 130.0 }, 0.35)
  }

  <g class="kingdom drifting" style.transform="translate({sky.x}px, {sky.y}px) scale({size})">
    <g class="bobbing"><Island/><Castle/></g>
  </g>
}

view Island() {
  <path
    d="M-100 2L-84 28L-66 32L-52 56L-34 50L-6 86L18 56L36 62L56 34L80 30L100 2Z"
    fill="#806258"
  />
  <path d="M10 4L-6 86L18 56L36 62L56 34L80 30L100 2Z" fill="#5f4850"/>
  <path d="M-62 6L-52 56L-34 50L-28 8ZM44 8L36 62L56 34L66 6Z" fill="#6e5453"/>
  <path d="M-78 48l9-3l4 8l-7 9ZM62 54l10-2l2 7l-7 8Z" fill="#6e5453"/>
  <path
    d="M-103 0Q-104 12-88 11Q-78 20-62 14Q-46 23-28 17Q-8 25 10 17Q30 24 46 15Q66 20 78 12Q102 14 103 0Z"
    fill="#4f8f4a"
  />
  <ellipse rx="103" ry="11" fill="#7fbe5f"/>
  <path d="M-92 0l8-26l8 26ZM74 1l7-21l7 21ZM85 1l5-14l5 14Z" fill="#35704a"/>
}

view Castle() {
  <Tower x={-28} height={50} width={9}/>
  <Tower x={29} height={56} width={9}/>
  <Tower x={0} height={64} width={13}/>
  <path d="M-52 3V-26h9v5h8v-5h9v5h8v-5h9v5h5v-5h8v5h5v-5h9v5h8v-5h9v5h8v-5h9V3Z" fill="#e6d9c6"/>
  <path d="M-8 4V-8a8 8 0 0 1 16 0V4Z" fill="#46386e"/>
  <Tower x={-57} height={34} width={11}/>
  <Tower x={57} height={34} width={11}/>
}

// The width is measured from the tower's middle.
view Tower(x: Int, height: Int, width: Int) {
  peak = -height - 2 * width

  <g transform="translate({x} 0)">
    <path d="M{-width} 3V{-height}H{width}V3Z" fill="#fbf4e6"/>
    <path d="M{width / 3} 3V{-height}H{width}V3Z" fill="#d9cbc0"/>
    <path d="M{-width - 3} {-height}L0 {peak}L{width + 3} {-height}Z" fill="#6b53b8"/>
    <path d="M{width / 3} {-height}L0 {peak}L{width + 3} {-height}Z" fill="#513d96"/>
    <path d="M-3 {16 - height}v-6a2.5 2.5 0 0 1 5 0v6Z" fill="#46386e"/>
    <path d="M0 {peak}v-11l12 3.5l-12 3.5" fill="#f6c343" stroke="#a8740c" stroke-width="0.8"/>
  </g>
}
