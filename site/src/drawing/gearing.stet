import ../catalog/drivetrain { Cassette, Crankset }
import ../geometry/chain { sprocket_radius }
import ../geometry/layout { Layout }
import ../geometry/point { Point }
import ./pen { BrokenRing, Disc, Line, Material, Ring, Stroke, Tube, Turned }

const crank_length = 170.0

view Teeth(at: Point, count: Int, of: Material) {
  <BrokenRing at={at} radius={sprocket_radius(F64(count)) + 4.0} width={8.0} count={count} of={of}/>
}

pub view CassetteArt(cassette: Cassette, axle: Point) {
  for place, teeth in cassette.cogs.reversed() key place {
    metal: Material = if place % 2 == 0 { :steel } else { :silver }
    <Teeth at={axle} count={teeth} of={metal}/>
    <Disc at={axle} radius={sprocket_radius(F64(teeth)) - 2.0} of={metal}/>
  }
}

pub view Chainrings(crankset: Crankset, bracket: Point, angle: F64) {
  <Turned around={bracket} degrees={angle}>
    for place, teeth in crankset.rings key place {
      <Teeth at={bracket} count={teeth} of={:steel}/>
      <Ring
        at={bracket}
        radius={sprocket_radius(F64(teeth)) - 3.0}
        width={13.0}
        of={if teeth == crankset.largest() { :carbon } else { :gunmetal }}
      />
    }
    for arm in 0..5 {
      tip = bracket.moved(72.0 * F64(arm), sprocket_radius(F64(crankset.largest())) - 14.0)
      <Line from={bracket} to={tip} width={15.0} of={:carbon}/>
      <Disc at={tip} radius={3.5} of={:silver}/>
    }
  </Turned>
}

pub view Crank(bracket: Point, angle: F64, of: Material) {
  pedal = bracket.moved(angle, crank_length)

  <Tube path="M{bracket} L{pedal}" width={27.0} of={of}/>
  <Disc at={bracket} radius={9.0} of={:silver}/>
  <Line from={pedal.plus(-38.0, 0.0)} to={pedal.plus(38.0, 0.0)} width={18.0} of={:rubber}/>
  <Disc at={pedal} radius={5.0} of={:silver}/>
}

// `travel` is how many millimeters the chain has moved.
pub view ChainArt(layout: Layout, travel: F64) {
  path = chain.path(layout)

  <Stroke path={path} width={9.0} of={:gunmetal}/>
  <path
    class="chain"
    d={path}
    fill="none"
    stroke={Material.cream.color}
    stroke-width="4.5"
    stroke-dasharray="0 {chain.link_length}"
    stroke-dashoffset={-travel}
  />
}

pub view DerailleurArt(layout: Layout) {
  (upper, lower) = chain.pulleys(layout)
  hanger = layout.rear_axle.plus(-10.0, 26.0)
  elbow = hanger.toward(upper, 0.35).plus(-46.0, 0.0)

  for place, pulley in [upper, lower] key place {
    <Disc at={pulley} radius={sprocket_radius(F64(chain.pulley_teeth)) - 4.0} of={:gold}/>
  }
  <Line from={upper} to={lower} width={17.0} of={:rubber}/>
  <Tube path="M{hanger} L{elbow} L{upper}" width={23.0} of={:carbon}/>
  for place, bolt in [hanger, elbow, upper, lower] key place {
    <Disc at={bolt} radius={4.0} of={:silver}/>
  }
}
