import ../rules/build { Build }
import ../rules/starters { Starter }

test "both axles are level, and every tube keeps its length" (build: Build) {
  layout = Layout(Shape(build))
  fork = F64(build.fork.length).hypot(F64(build.fork.rake))
  expect (layout.front_axle.y - layout.rear_axle.y).abs() < 0.001
  expect (layout.front_axle.x + layout.rear_axle.x).abs() < 0.001
  expect (layout.crown.distance_to(layout.front_axle) - fork).abs() < 0.001
  expect (layout.rear_axle.distance_to(layout.bracket) - layout.shape.tubing.chainstay).abs()
    < 0.001
}

// By hand, the wheelbase is √(420² - 70²) + 385 + 525 cos 73° + 48 sin 73°.
test "a frame on its own fork has the measurements that it was designed with" {
  layout = Layout(Shape(Starter.classic.bike))
  expect layout.head_angle.to_fixed(2) == "73.00"
  expect layout.wheelbase().to_fixed(1) == "998.5"
  expect layout.bracket.y.to_fixed(1) == "-269.0"
}

test "a longer fork tips the frame back and lifts the cranks" {
  rigid = Layout(Shape(Starter.gravel.bike))
  sprung = Layout(Shape(Starter.gravel.bike.with_part(:fork(:gravel_air))))
  expect (rigid.head_angle - sprung.head_angle).to_fixed(1) == "1.3"
  expect sprung.bracket.y < rigid.bracket.y
}
