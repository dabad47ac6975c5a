// Where a bicycle's joints are once it stands on the ground, which is at y = 0. The point halfway
// between its axles is at x = 0.
import ./point { Point }
import ./shape { Shape }

// A frame's angles are quoted for a fork that has this rake.
const usual_rake = 48.0

pub data Layout {
  shape: Shape,
  rear_axle: Point,
  front_axle: Point,
  bracket: Point,
  seat_top: Point,
  saddle: Point,
  crown: Point,
  head_top: Point,
  head_angle: F64,
}

pub fn Layout.new(shape: Shape) -> Layout {
  // A fork of another length than the frame expects would leave the front wheel off the ground. So
  // the bicycle is measured level, and is then tipped around its rear axle until both wheels touch.
  origin = Point(0.0, 0.0)
  level = placed(shape, origin, 0.0)

  // While a clash is on show, the rim may be larger than its tire.
  height = max(shape.tire_radius, shape.rim_radius)
  placed(shape, Point(-level.wheelbase() / 2.0, -height), -origin.angle_to(level.front_axle))
}

fn placed(shape: Shape, rear_axle: Point, tilt: F64) -> Layout {
  tubing = shape.tubing
  (seat_angle, head_angle) = (tubing.seat_angle + tilt, tubing.head_angle + tilt)
  stay_angle = (shape.bracket_drop / tubing.chainstay).asin().to_degrees()

  bracket = rear_axle.moved(stay_angle + tilt, tubing.chainstay)
  head_top = bracket.moved(tilt, tubing.reach).moved(tilt - 90.0, stack(shape))
  crown = head_top.moved(head_angle, tubing.head_tube)

  Layout {
    shape,
    rear_axle,
    bracket,
    crown,
    head_top,
    head_angle,
    front_axle: crown.moved(head_angle, shape.fork).moved(head_angle - 90.0, shape.rake),
    seat_top: bracket.moved(seat_angle, -tubing.seat_tube),
    saddle: bracket.moved(seat_angle, -shape.saddle_height),
  }
}

// How far the top of the head tube is above the cranks, with the fork that the frame expects.
fn stack(shape: Shape) -> F64 {
  radians = shape.tubing.head_angle.to_radians()
  steering_length = shape.intended_fork + shape.tubing.head_tube
  shape.bracket_drop + steering_length * radians.sin() - usual_rake * radians.cos()
}

pub fn Layout.wheelbase(self) -> F64 { @rear_axle.distance_to(@front_axle) }

pub fn Layout.top_joint(self) -> Point { @bracket.toward(@seat_top, @shape.tubing.top_joint) }

pub fn Layout.stay_joint(self) -> Point { @bracket.toward(@seat_top, @shape.tubing.stay_joint) }

// The point on the seat stay that's this far from the rear axle.
pub fn Layout.up_stay(self, distance: F64) -> Point {
  @rear_axle.moved(@rear_axle.angle_to(@stay_joint()), distance)
}

// The point that's `down` the steering axis from the crown, and `ahead` of that axis.
pub fn Layout.on_fork(self, down: F64, ahead: F64 = 0.0) -> Point {
  @crown.moved(@head_angle, down).moved(@head_angle - 90.0, ahead)
}
