// The clouds, the hills and the trees. They run far past the viewBox, to fill a wide window.
import ./layout

pub view Backdrop() {
  <g>
    <g class="clouds">
      <Cloud x={-330.0} y={110.0} size={1.1}/>
      <Cloud x={-90.0} y={150.0} size={0.7}/>
      <Cloud x={130.0} y={128.0} size={0.6}/>
      <Cloud x={600.0} y={62.0} size={1.0}/>
      <Cloud x={790.0} y={135.0} size={0.65}/>
      <Cloud x={1330.0} y={90.0} size={1.0}/>
    </g>
    <path class="far-hills" d={hills(420, 186, 44)}/>
    <path class="near-hills" d={hills(290, 206, -26)}/>
    <path class="meadow" d={hills(680, 222, -14, foot: layout.height)}/>
    <Windmill/>
    for (x, y, size) in trees key "{x} {y}" { <Tree x={x} y={y} size={size}/> }
  </g>
}

// A wave across the horizon, which is filled in down to its foot.
fn hills(span: Int, level: Int, swell: Int, foot: F64 = 300.0) -> Text {
  waves = "t{span} 0".repeat(5000 / span)
  "M-2000 {foot}V{level}q{span / 2} {-swell} {span} 0{waves}V{foot}Z"
}

const trees = [
  (-260, 300, 0.8), (-220, 315, 1.0), (72, 268, 0.75), (104, 280, 0.9), (44, 330, 1.0),
  (690, 335, 0.9), (800, 280, 0.7), (-110, 470, 1.1), (-70, 490, 0.85), (790, 560, 1.1),
  (-330, 640, 1.3), (40, 720, 1.2), (86, 762, 1.0), (676, 712, 1.0), (640, 768, 1.25),
]

view Cloud(x: F64, y: F64, size: F64) {
  <path
    transform="translate({x} {y}) scale({size})"
    d="M-62 18a18 18 0 0 1 4-35a26 26 0 0 1 44-16a30 30 0 0 1 54 13a19 19 0 0 1 14 38Z"
  />
}

view Tree(x: Int, y: Int, size: F64) {
  <g transform="translate({x} {y}) scale({size})">
    <ellipse rx="17" ry="4" fill="#0002"/>
    <path d="M-3 0V-20H3V0Z" fill="#74502f"/>
    <path class="leaves" d="M-12-14a12 12 0 0 1-4-22a16 16 0 0 1 32 0a12 12 0 0 1-4 22Z"/>
    <circle cx="-5" cy="-38" r="7" fill="#fff2"/>
  </g>
}

view Windmill() {
  <g transform="translate(634 280)">
    <ellipse rx="24" ry="5" fill="#0002"/>
    <path d="M-15 0L-9-44H9L15 0Z" fill="#f7eed8"/>
    <path d="M-12-43L0-58L12-43ZM-4 0V-10a4 4 0 0 1 8 0V0Z" fill="#8a5a36"/>
    <g transform="translate(0 -44)">
      <path class="sails" d="M0-34V34H-8V10H0V-10H8V-34ZM-34 0H34V8H10V0H-10V-8H-34Z"/>
    </g>
  </g>
}
