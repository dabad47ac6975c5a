// fit.stet proves that tires clear by the catalog's figures. This checks that the side view agrees.
// It measures the page's own SVG, so that it shares none of the drawing's geometry.
import test_tabs { BrowserTab, css, open_tab, wait }
import ./catalog/chassis { Fork, Frame, Tires }
import ./catalog/finishing { Extras, FrameSize }
import ./geometry/point { Point }
import ./helpers { choose }
import ./rules/build { Build }
import ./rules/code
import ./rules/starters { Starter }
import ./rules/swaps { shortest_chains }

test "the tallest tires that fit are drawn clear of every frame and fork, in every size"
    with test_tabs {
  set_time_limit(300s)
  frame = each(Frame.all)
  bikes = tightest_bikes(frame)
  expect not bikes.is_empty()

  tab = open_tab("/")
  var rubs = List<Text>()
  for bike in bikes {
    for size in FrameSize.all {
      tab.visit("/?bike={code.encode(Build { ..bike, size })}")
      (tires, fenders) = (tires_in(tab), fenders_in(tab))
      expect tires.all(tire => tire.radius == F64(bike.tires.radius()))
      expect fenders.size == if bike.extras.has_fenders { 2 } else { 0 }
      for piece in touched(tab, tires + fenders) {
        rubs.push("{size.name} {bike.fork.name}, {bike.tires.name}, {bike.extras.name}: {piece}")
      }
    }
  }

  expect rubs == []
}

test "tires that are far too tall are drawn rubbing" with test_tabs {
  tab = open_tab("/?bike={code.encode(each(Starter.racer, Starter.classic).bike)}")
  choose(tab, "Tires", "Husky 26 × 4.8")
  wait(1s)
  expect touched(tab, tires_in(tab)) == ["seat tube", "down tube", "head tube", "crown", "bracket"]
}

// For each fork, with fenders and without, the compatible bicycle that has the tallest tires. No
// other part moves a tube or an axle, so lower tires have more room.
fn tightest_bikes(frame: Frame) -> List<Build> {
  var bikes = List<Build>()
  for fork in Fork.all {
    for extras in [Extras.bare, :fenders] {
      fitting = Tires.all.filter_map(tires => completed(Build {
        ..Starter.gravel.bike,
        frame,
        fork,
        tires,
        extras,
      }))

      if fitting.max_by(bike => bike.tires.radius()) is some(tallest) { bikes.push(tallest) }
    }
  }

  bikes
}

fn completed(start: Build) -> Build? {
  shortest_chains(start, [:frame, :fork, :tires, :extras]).first()?.outcome
}

// A stroke with round ends is measured as a row of these, about a millimeter apart at most.
data Circle { center: Point, radius: F64 }

// The pieces of the frame and the fork that any of these circles overlaps. The stays and the fork's
// legs are left out, since they pass beside a wheel.
fn touched(tab: BrowserTab, wheels: [Circle]) -> List<Text> {
  var pieces = List<(Text, List<Circle>)>()
  for at, name in ["seat tube", "top tube", "down tube", "head tube"] {
    // Each tube is followed by its highlight.
    pieces.push((name, stroke(tab, "[data-layer=frame] > path:nth-child({2 * at + 1})")))
  }

  pieces.push(("crown", crown_in(tab)))
  pieces.push(("bracket", [circle(tab, "[data-layer=frame] > circle:first-of-type")]))
  pieces.retain(((_, dots)) => wheels.any(wheel => dots.any(dot => gap(dot, wheel) <= 0.0)))
  pieces.map(((name, _)) => name)
}

fn gap(one: Circle, other: Circle) -> F64 {
  (one.center.x - other.center.x).hypot(one.center.y - other.center.y) - one.radius - other.radius
}

fn crown_in(tab: BrowserTab) -> List<Circle> {
  crown = "[data-piece=crown] > path"
  if is_drawn(tab, crown) { return stroke(tab, crown) }

  // A carbon fork is all one piece, so its crown reaches down to where its blade begins.
  blade = stroke(tab, "[data-layer=fork] > path:nth-child(2)")
  [Circle { center: blade[0].center, radius: 0.0 }]
}

// The rear tire and the front one, out to the tips of any knobs.
fn tires_in(tab: BrowserTab) -> List<Circle> {
  [1, 2].map(end => {
    rings = "[data-layer=tires] > g:nth-child({end}) > circle"
    (casing, last) = (circle(tab, "{rings}:first-child"), circle(tab, "{rings}:last-child"))
    if last.radius > casing.radius { last } else { casing }
  })
}

// A fender is an arc around its tire, and is measured as if it went all the way around.
fn fenders_in(tab: BrowserTab) -> List<Circle> {
  var found = List<Circle>()
  for end, tire in tires_in(tab) {
    // Each comes after its strut, and before its highlight.
    arc = "[data-layer=fenders] > path:nth-child({3 * end + 2})"
    if not is_drawn(tab, arc) { continue }
    start = Circle { center: point_at(drawn(tab, arc, "d").cut(' ').0), radius: 0.0 }
    found.push(Circle { ..tire, radius: tire.radius + gap(tire, start) + half_width(tab, arc) })
  }

  found
}

fn circle(tab: BrowserTab, target: Str) -> Circle {
  center = Point(number(drawn(tab, target, "cx")), number(drawn(tab, target, "cy")))
  Circle { center, radius: number(drawn(tab, target, "r")) + half_width(tab, target) }
}

// Follows a path that's one line or one quadratic curve.
fn stroke(tab: BrowserTab, target: Str) -> List<Circle> {
  radius = half_width(tab, target)
  (from, pull, to) = match drawn(tab, target, "d").split(' ').list().map(word => point_at(word)) {
    [start, end] => (start, start.toward(end, 0.5), end)
    [start, control, end] => (start, control, end)
    else => panic("{target} isn't a line or a curve")
  }

  List.filled_by(1001, step => {
    share = F64(step) / 1000.0
    Circle { center: from.toward(pull, share).toward(pull.toward(to, share), share), radius }
  })
}

// Reads a word of a path, such as "L12.5,-30.0".
fn point_at(word: Str) -> Point {
  (x, y) = (if word[0] is 'A'..='Z' { word[1..] } else { word }).cut(',')
  Point(number(x), number(y else ""))
}

fn half_width(tab: BrowserTab, target: Str) -> F64 {
  number(tab.attribute(css(".stage {target}"), "stroke-width") else "0") / 2.0
}

fn is_drawn(tab: BrowserTab, target: Str) -> Bool { tab.count(css(".stage {target}")) > 0 }

fn drawn(tab: BrowserTab, target: Str, attribute: Str) -> Text {
  tab.attribute(css(".stage {target}"), attribute) else panic("{target} has no {attribute}")
}

fn number(text: Str) -> F64 { text.to_float() else panic("{text} isn't a number") }
