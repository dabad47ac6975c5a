// The graph paper behind the bicycle, and the ground under it. They show the scale.
import ../catalog/finishing { Paint }
import ../geometry/layout { Layout }

const ground: Literal = "#e6dfd0"

// It reaches well past the drawing, to fill a frame of any shape.
pub view Backdrop(paint: Paint) {
  <circle class="halo" cx="0" cy="-540" r="690" style.fill={paint.color} opacity="0.11"/>
  <path d={grid()} stroke="#6b655a" stroke-opacity="0.1" stroke-width="2"/>
  <rect x="-3000" y="0" width="6000" height="1000" fill={ground}/>
  <path d="M-3000,0 H3000" stroke="#b9b09d" stroke-width="3"/>
}

// Squares of 100 mm.
fn grid() -> Text {
  var path = ""
  for column in -30..=30 { path.add("M{column * 100},0 V-2400") }
  for row in 1..=24 { path.add("M-3000,{-row * 100} H3000") }
  path
}

pub view Wheelbase(layout: Layout) {
  (rear, front) = (layout.rear_axle.x, layout.front_axle.x)

  for end, x in [rear, front] key end { <ellipse cx={x} cy="6" rx="230" ry="12" opacity="0.13"/> }
  <path
    d="M{rear},42 v44 m0,-22 H{front} m0,-22 v44"
    fill="none"
    stroke="#6b655a"
    stroke-width="2.5"
  />

  // The gap in the line is in ems, so that it grows with the label.
  <g class="label" transform="translate(0 64)">
    <rect x="-5.3em" y="-4" width="10.6em" height="8" fill={ground}/>
    <text class="wheelbase" y="0.35em" text-anchor="middle" fill="#575247">
      "{layout.wheelbase().to_fixed(0)} mm wheelbase"
    </text>
  </g>
}
