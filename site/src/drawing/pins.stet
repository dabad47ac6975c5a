// The marks that point out a clash or a swap on the drawing.
import ../catalog/parts { Slot }
import ../geometry/chain
import ../geometry/layout { Layout }
import ../geometry/point { Point }
import ../rules/build { Build }
import ../rules/faults { Fault }
import ../rules/fit { Rule }
import ../rules/swaps { Swap }
import ./cockpit

const pin_radius = 34.0

pub view ClashPins(build: Build, layout: Layout) {
  for rule in fit.broken_rules(build) {
    <Pin at={trouble_spot(rule, build, layout)} label="!" color="#c62f22"/>
  }
}

pub view SwapPins(swaps: [Swap<Fault>], build: Build, layout: Layout) {
  for step, swap in swaps key swap.part.slot() {
    <Pin at={place_of(swap.part.slot(), build, layout)} label="{step + 1}" color="#2c2a26"/>
  }
}

// The label is to one side, so that it doesn't hide what it points at.
view Pin(at: Point, label: Str, color: Literal) {
  badge = at.moved(-45.0, 80.0)

  <g class="pin" pointer-events="none">
    <circle cx={at.x} cy={at.y} r="66" fill="none" stroke="white" stroke-width="16"/>
    <circle
      cx={at.x}
      cy={at.y}
      r="66"
      fill={color}
      fill-opacity="0.1"
      stroke={color}
      stroke-width="8"
    />
    <circle cx={badge.x} cy={badge.y} r={pin_radius} fill={color} stroke="white" stroke-width="4"/>
    <text
      x={badge.x}
      y={badge.y + 16.0}
      text-anchor="middle"
      font-size="46"
      font-weight="700"
      fill="white"
    >
      {label}
    </text>
  </g>
}

fn place_of(slot: Slot, build: Build, layout: Layout) -> Point {
  Layout { shape, rear_axle, front_axle, .. } = layout

  match slot {
    :frame => layout.bracket.toward(layout.crown, 0.6)
    :fork => layout.on_fork(shape.fork * 0.5, 15.0)
    :wheels => front_axle.moved(25.0, shape.rim_radius - 40.0)
    :tires => rear_axle.moved(150.0, shape.tire_radius)
    :brakes if build.brakes.rotor is none => layout.up_stay(shape.rim_radius)
    :brakes => front_axle
    :crankset => layout.bracket
    :cassette => rear_axle
    :derailleur => chain.pulleys(layout).1
    :levers => cockpit.lever_clamp(build.handlebar, layout).plus(50.0, 30.0)
    :handlebar => cockpit.bar_clamp(build.handlebar, layout).plus(-30.0, -20.0)
    :saddle => layout.saddle
    :extras => rear_axle.moved(-115.0, shape.tire_radius + 15.0)
  }
}

fn trouble_spot(rule: Rule, build: Build, layout: Layout) -> Point {
  Layout { shape, rear_axle, front_axle, bracket, .. } = layout

  match rule {
    :rear_axle | :freehub | :largest_cog | :frame_eyelets => rear_axle
    :front_axle | :wheel_brake | :fork_eyelets => front_axle
    :fork_length | :fork_brake => place_of(:fork, build, layout)
    :tire_diameter | :tire_width => front_axle.moved(25.0, shape.rim_radius)
    :frame_clearance => layout.up_stay(shape.tire_radius)
    :fork_clearance => front_axle.moved(front_axle.angle_to(layout.crown), shape.tire_radius)
    :pedal_clearance => bracket.plus(0.0, 150.0)
    :frame_brake => layout.up_stay(if build.brakes.rotor is none { shape.rim_radius } else { 90.0 })
    :spindle | :lever_rings => bracket
    :derailleur_speeds | :derailleur_clearance => place_of(:derailleur, build, layout)
    :chain_slack =>
      bracket.plus(0.0, 65.0).toward(chain.pulleys(layout).1, 0.5).plus(0.0, chain.sag(layout))
    :brake_pull | :lever_speeds | :lever_clamp | :basket_room => place_of(:levers, build, layout)
  }
}
