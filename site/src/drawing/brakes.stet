import ../catalog/chassis { Brakes }
import ../geometry/layout { Layout }
import ../geometry/point { Point, arc }
import ./pen { At, BrokenRing, Line, Material, Ring, Stroke, Tube, Turned }

// The part of a brake that turns with the wheel, if there's one.
pub view Rotor(brakes: Brakes, axle: Point) {
  diameter = brakes.rotor else return
  radius = F64(diameter) / 2.0

  for arm in 0..6 {
    <Line
      from={axle.moved(60.0 * F64(arm), 22.0)}
      to={axle.moved(60.0 * F64(arm) + 30.0, radius - 12.0)}
      width={8.0}
      of={:steel}
    />
  }
  <Ring at={axle} radius={radius} width={17.0} of={:silver}/>
  <BrokenRing at={axle} radius={radius - 6.5} width={4.0} count={24} of={:gunmetal}/>
}

// The part that grips. `mount` is the direction from the axle to the stay or the fork's crown.
pub view Caliper(brakes: Brakes, axle: Point, mount: F64, rim_radius: F64) {
  if brakes.rotor is some(diameter) {
    metal: Material = if brakes.pull == :hydraulic { :rubber } else { :gunmetal }
    <Tube
      path={arc(axle, F64(diameter) / 2.0 - 6.0, mount - 45.0, mount - 15.0)}
      width={32.0}
      of={metal}
    />
  } else {
    pad = axle.moved(mount, rim_radius - 8.0)
    <Turned around={pad} degrees={mount + 90.0}>
      <At point={pad}>
        if brakes.mount == :caliper {
          <Tube path="M0,-56 L28,-56 L30,0 M28,-56 L32,-96" width={14.0} of={:steel}/>
        } else {
          <Tube path="M0,30 L26,30 L30,-78" width={13.0} of={:gunmetal}/>
        }
        <Stroke path="M4,0 L54,4" width={12.0} of={:rubber}/>
      </At>
    </Turned>
  }
}

pub view Calipers(brakes: Brakes, layout: Layout) {
  for end, (axle, mount) in [
    (layout.rear_axle, layout.stay_joint()),
    (layout.front_axle, layout.crown),
  ]
      key end {
    <Caliper
      brakes={brakes}
      axle={axle}
      mount={axle.angle_to(mount)}
      rim_radius={layout.shape.rim_radius}
    />
  }
}
