// Points of the side view, in millimeters. As in SVG, x runs to the right and y runs down. The
// bicycle faces right, and an angle is in degrees clockwise from straight ahead.
pub data Point { x: F64, y: F64 }

pub fn Point.new(x: F64, y: F64) -> Point { Point { x, y } }

pub Point is Shown {
  fn text(self) -> Text { "{@x.to_fixed(1)},{@y.to_fixed(1)}" }
}

pub fn Point.plus(self, x: F64, y: F64) -> Point { Point(@x + x, @y + y) }

pub fn Point.moved(self, degrees: F64, distance: F64) -> Point {
  radians = degrees.to_radians()
  @plus(distance * radians.cos(), distance * radians.sin())
}

pub fn Point.distance_to(self, other: Point) -> F64 { (other.x - @x).hypot(other.y - @y) }

pub fn Point.angle_to(self, other: Point) -> F64 { (other.y - @y).atan2(other.x - @x).to_degrees() }

pub fn Point.toward(self, other: Point, share: F64) -> Point {
  Point(between(@x, other.x, share), between(@y, other.y, share))
}

pub fn between(from: F64, to: F64, share: F64) -> F64 { from + (to - from) * share }

// An SVG path that goes clockwise around `center`, from one angle to a larger one.
pub fn arc(center: Point, radius: F64, from: F64, to: F64) -> Text {
  "M{center.moved(from, radius)} A{radius},{radius} 0 {Int(to - from > 180.0)} 1 {center.moved(to, radius)}"
}

expect arc(Point(1.0, 2.0), 5.0, 0.0, 90.0) == "M6.0,2.0 A5,5 0 0 1 1.0,7.0"
