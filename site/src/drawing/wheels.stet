import ../catalog/chassis { Sidewall, Tires, Tread, Wheels }
import ../geometry/point { Point, arc }
import ../geometry/shape { Shape }
import ./pen { BrokenRing, Disc, Material, Ring, Stroke }

pub view WheelArt(wheels: Wheels, shape: Shape, axle: Point) {
  metal: Material = if wheels.rear == :quick_release { :silver } else { :carbon }
  label_radius = shape.rim_radius - shape.rim_depth / 2.0

  <Stroke path={spokes(axle, shape.rim_radius - 5.0, wheels.spokes)} width={2.4} of={:steel}/>
  <Ring at={axle} radius={shape.rim_radius} width={shape.rim_depth} of={metal}/>
  for start in [20, 200] {
    <Stroke
      path={arc(axle, label_radius, F64(start), F64(start + 20))}
      width={shape.rim_depth * 0.3}
      of={:steel}
    />
  }
  <Disc at={axle} radius={27.0} of={metal}/>
}

// The spokes leave the hub to one side and then the other, so that they cross.
fn spokes(axle: Point, radius: F64, count: Int) -> Text {
  var path = ""
  for spoke in 0..count {
    angle = 360.0 * F64(spoke) / F64(count)
    lean = if spoke % 2 == 0 { 65.0 } else { -65.0 }
    path.add("M{axle.moved(angle + lean, 24.0)} L{axle.moved(angle, radius)}")
  }

  path
}

table tread_depth(tread: Tread) -> F64 {
  :slick  => 0.0
  :fine   => 4.0
  :knobby => 9.0
}

table wall_material(sidewall: Sidewall) -> Material {
  :black => :carbon
  :tan   => :tan
  :cream => :cream
}

pub view TireArt(tires: Tires, shape: Shape, axle: Point) {
  Shape { tire_radius, tire_width, .. } = shape
  depth = tread_depth(tires.tread)

  <Ring at={axle} radius={tire_radius - depth} width={tire_width - depth} of={:rubber}/>
  <Ring
    at={axle}
    radius={tire_radius - tire_width * 0.42}
    width={tire_width * 0.52}
    of={wall_material(tires.sidewall)}
  />
  if tires.tread != :slick {
    <BrokenRing
      at={axle}
      radius={tire_radius}
      width={depth + 2.0}
      count={if tires.tread == :fine { 140 } else { 64 }}
      of={:rubber}
    />
  }
}
