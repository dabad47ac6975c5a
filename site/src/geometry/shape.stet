// The measurements that a drawing is made from. They're plain numbers, so that one bicycle can be
// blended into the next.
import ../catalog/chassis { Frame }
import ../rules/build { Build }
import ../rules/gears { Gear }
import ./chain { Engagement }
import ./point { between }

// `top_joint` and `stay_joint` are how far up the seat tube those tubes meet it, as a share of its
// length, and `girth` is the top tube's diameter.
pub data Tubing {
  chainstay: F64,
  seat_tube: F64,
  seat_angle: F64,
  head_tube: F64,
  head_angle: F64,
  reach: F64,
  top_joint: F64,
  stay_joint: F64,
  girth: F64,
}

fn Tubing.new(
  chainstay: F64,
  seat: (F64, F64),
  head: (F64, F64),
  reach: F64,
  joints: (F64, F64),
  girth: F64,
) -> Tubing {
  (seat_tube, seat_angle) = seat
  (head_tube, head_angle) = head
  (top_joint, stay_joint) = joints
  Tubing {
    chainstay,
    seat_tube,
    seat_angle,
    head_tube,
    head_angle,
    reach,
    top_joint,
    stay_joint,
    girth,
  }
}

table medium_tubing(frame: Frame) -> Tubing {
  :swift     => Tubing(410.0, (500.0, 73.5), (140.0, 73.0), 388.0, (0.94, 0.74), 38.0)
  :linnet    => Tubing(420.0, (560.0, 73.0), (155.0, 73.0), 385.0, (0.96, 0.96), 27.0)
  :plover    => Tubing(435.0, (500.0, 73.5), (155.0, 71.0), 385.0, (0.93, 0.85), 35.0)
  :albatross => Tubing(465.0, (540.0, 73.0), (185.0, 71.5), 378.0, (0.95, 0.95), 30.0)
  :dove      => Tubing(465.0, (490.0, 70.5), (200.0, 69.0), 385.0, (0.34, 0.94), 32.0)
  :shrike    => Tubing(440.0, (430.0, 75.0), (110.0, 66.0), 440.0, (0.86, 0.86), 40.0)
  :ptarmigan => Tubing(480.0, (440.0, 74.5), (125.0, 68.5), 430.0, (0.86, 0.86), 39.0)
  :wren      => Tubing(385.0, (520.0, 73.0), (330.0, 72.0), 385.0, (0.95, 0.95), 29.0)
}

pub data Shape {
  tubing: Tubing,
  engagement: Engagement,
  bracket_drop: F64,
  saddle_height: F64,
  intended_fork: F64,
  fork: F64,
  rake: F64,
  rim_radius: F64,
  rim_depth: F64,
  tire_radius: F64,
  tire_width: F64,
}

pub fn Shape.new(build: Build, gear: Gear = gears.cruising) -> Shape {
  step = F64(build.size.step)
  medium = medium_tubing(build.frame)

  Shape {
    tubing: Tubing {
      ..medium,
      seat_tube: medium.seat_tube + 30.0 * step,
      head_tube: medium.head_tube + 22.0 * step,
      reach: medium.reach + 14.0 * step,
    },
    engagement: Engagement(build, gear.nearest_on(build)),
    bracket_drop: F64(build.frame.bracket_drop),
    saddle_height: 715.0 + 55.0 * step,
    intended_fork: F64(build.frame.fork_length),
    fork: F64(build.fork.length),
    rake: F64(build.fork.rake),
    rim_radius: F64(build.wheels.rim.radius),
    rim_depth: F64(build.wheels.depth),
    tire_radius: F64(build.tires.radius()),
    tire_width: F64(build.tires.width),
  }
}

pub fn Shape.toward(self, goal: Shape, share: F64) -> Shape {
  Shape {
    tubing: @tubing.toward(goal.tubing, share),
    engagement: @engagement.toward(goal.engagement, share),
    bracket_drop: between(@bracket_drop, goal.bracket_drop, share),
    saddle_height: between(@saddle_height, goal.saddle_height, share),
    intended_fork: between(@intended_fork, goal.intended_fork, share),
    fork: between(@fork, goal.fork, share),
    rake: between(@rake, goal.rake, share),
    rim_radius: between(@rim_radius, goal.rim_radius, share),
    rim_depth: between(@rim_depth, goal.rim_depth, share),
    tire_radius: between(@tire_radius, goal.tire_radius, share),
    tire_width: between(@tire_width, goal.tire_width, share),
  }
}

fn Tubing.toward(self, goal: Tubing, share: F64) -> Tubing {
  Tubing {
    chainstay: between(@chainstay, goal.chainstay, share),
    seat_tube: between(@seat_tube, goal.seat_tube, share),
    seat_angle: between(@seat_angle, goal.seat_angle, share),
    head_tube: between(@head_tube, goal.head_tube, share),
    head_angle: between(@head_angle, goal.head_angle, share),
    reach: between(@reach, goal.reach, share),
    top_joint: between(@top_joint, goal.top_joint, share),
    stay_joint: between(@stay_joint, goal.stay_joint, share),
    girth: between(@girth, goal.girth, share),
  }
}
