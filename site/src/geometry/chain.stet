// The chain's way around the sprockets and through the derailleur.
import math
import ../rules/build { Build }
import ../rules/gears { Gear }
import ./layout { Layout }
import ./point { Point, between }

pub const link_length = 12.7
pub const pulley_teeth = 11

// The cage points forward when the chain is tightest, and swings back to take up slack.
const cage_tight = 48.0
const cage_full = 152.0

pub fn sprocket_radius(teeth: F64) -> F64 { teeth * link_length / (2.0 * math.pi) }

// The gear that the chain is in. Teeth may be fractions here, partway through a shift.
pub data Engagement { ring: F64, cog: F64, slack: F64, capacity: F64, cage: F64 }

pub fn Engagement.new(build: Build, gear: Gear) -> Engagement {
  Engagement {
    ring: F64(gear.ring),
    cog: F64(gear.cog),
    slack: F64(gear.slack(build)),
    capacity: F64(build.derailleur.capacity),
    cage: F64(build.derailleur.cage),
  }
}

pub fn Engagement.toward(self, goal: Engagement, share: F64) -> Engagement {
  Engagement {
    ring: between(@ring, goal.ring, share),
    cog: between(@cog, goal.cog, share),
    slack: between(@slack, goal.slack, share),
    capacity: between(@capacity, goal.capacity, share),
    cage: between(@cage, goal.cage, share),
  }
}

// The derailleur's upper and lower pulleys.
pub fn pulleys(layout: Layout) -> (Point, Point) {
  Engagement { cog, slack, capacity, cage, .. } = layout.shape.engagement
  upper = layout.rear_axle.moved(98.0, sprocket_radius(cog) + 44.0)
  (upper, upper.moved(between(cage_tight, cage_full, min(slack / capacity, 1.0)), cage))
}

// How far the middle of the chain's lower run droops, with the slack that the cage can't take up.
// A tooth of slack frees half a link, and the run is taken to hang in a parabola.
pub fn sag(layout: Layout) -> F64 {
  Engagement { slack, capacity, .. } = layout.shape.engagement
  spare_length = max(slack - capacity, 0.0) * link_length / 2.0
  (3.0 * layout.shape.tubing.chainstay * spare_length / 8.0).sqrt()
}

// The radius is negative if the chain goes around it counterclockwise.
data Sprocket { center: Point, radius: F64 }

// A straight length of chain, which touches a sprocket at each end.
data Run { from: Point, to: Point, heading: F64 }

fn run_between(one: Sprocket, next: Sprocket) -> Run {
  lean = ((one.radius - next.radius) / one.center.distance_to(next.center)).asin().to_degrees()
  heading = one.center.angle_to(next.center) + lean

  Run {
    from: one.center.moved(heading - 90.0, one.radius),
    to: next.center.moved(heading - 90.0, next.radius),
    heading,
  }
}

// The arc around a sprocket from one run to the next.
fn wrap(sprocket: Sprocket, arriving: Run, leaving: Run) -> Text {
  turn = ((leaving.heading - arriving.heading) * sprocket.radius.sign()).floor_mod(360.0)
  radius = sprocket.radius.abs().to_fixed(1)
  "A{radius},{radius} 0 {Int(turn > 180.0)} {Int(sprocket.radius > 0.0)} {leaving.from}"
}

// An SVG path, in the direction that the chain moves.
pub fn path(layout: Layout) -> Text {
  (upper_center, lower_center) = pulleys(layout)
  pulley_radius = sprocket_radius(F64(pulley_teeth))
  cog = Sprocket { center: layout.rear_axle, radius: sprocket_radius(layout.shape.engagement.cog) }
  ring = Sprocket { center: layout.bracket, radius: sprocket_radius(layout.shape.engagement.ring) }
  lower = Sprocket { center: lower_center, radius: pulley_radius }
  upper = Sprocket { center: upper_center, radius: -pulley_radius }

  (top, bottom) = (run_between(cog, ring), run_between(ring, lower))
  (through_cage, to_cog) = (run_between(lower, upper), run_between(upper, cog))
  droop = bottom.from.toward(bottom.to, 0.5).plus(0.0, 2.0 * sag(layout))

  [
    "M{top.from} L{top.to} {wrap(ring, top, bottom)}",
    "Q{droop} {bottom.to} {wrap(lower, bottom, through_cage)}",
    "L{through_cage.to} {wrap(upper, through_cage, to_cog)}",
    "L{to_cog.to} {wrap(cog, to_cog, top)}",
  ].join(" ")
}
