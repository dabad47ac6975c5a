// One part by itself. All the parts for a slot are at the same scale, so they can be compared.
import ../catalog/parts { Slot }
import ../geometry/layout { Layout }
import ../geometry/point { Point }
import ../geometry/shape { Shape }
import ../rules/build { Build }
import ./brakes { Caliper, Rotor }
import ./cockpit { HandlebarArt, LeversArt, SaddleArt }
import ./extras { Fenders, LuggageArt }
import ./frameset { ForkArt, FrameArt }
import ./gearing { CassetteArt, Chainrings, Crank, DerailleurArt }
import ./wheels { TireArt, WheelArt }

pub view Thumbnail(slot: Slot, build: Build) {
  layout = Layout(Shape(build))
  (center, side) = framing(slot, build, layout)

  <svg
    viewBox="{center.x - side / 2.0} {center.y - side / 2.0} {side} {side}"
    aria-hidden="true"
    style.color={build.paint.color}
    stroke-linecap="round"
    stroke-linejoin="round"
  >
    <PartArt slot={slot} build={build} layout={layout}/>
  </svg>
}

// The center and the side of the square that the part is in.
fn framing(slot: Slot, build: Build, layout: Layout) -> (Point, F64) {
  match slot {
    :frame => (layout.rear_axle.toward(layout.head_top, 0.52).plus(0.0, 40.0), 1140.0)
    :fork => (layout.crown.toward(layout.front_axle, 0.5), 620.0)
    :wheels => (layout.rear_axle, 700.0)
    :tires => (layout.rear_axle, 860.0)
    :brakes => (layout.rear_axle, 250.0)
    :crankset => (layout.bracket.plus(45.0, 0.0), 340.0)
    :cassette => (layout.rear_axle, 235.0)
    :derailleur => (layout.rear_axle.plus(-20.0, 105.0), 215.0)
    :levers => (cockpit.lever_clamp(build.handlebar, layout).plus(10.0, 30.0), 230.0)
    :handlebar => (cockpit.bar_clamp(build.handlebar, layout).plus(-45.0, 25.0), 380.0)
    :saddle => (layout.saddle.plus(0.0, 15.0), 330.0)
    :extras => (carrying_axle(build, layout).plus(0.0, -280.0), 950.0)
  }
}

fn carrying_axle(build: Build, layout: Layout) -> Point {
  if build.extras.luggage == :basket { layout.front_axle } else { layout.rear_axle }
}

view PartArt(slot: Slot, build: Build, layout: Layout) {
  Layout { shape, rear_axle, bracket, .. } = layout

  match slot {
    :frame => <FrameArt frame={build.frame} layout={layout}/>
    :fork => <ForkArt fork={build.fork} layout={layout}/>
    :wheels => <WheelArt wheels={build.wheels} shape={shape} axle={rear_axle}/>
    :tires => <TireArt tires={build.tires} shape={shape} axle={rear_axle}/>
    :brakes => {
      <Rotor brakes={build.brakes} axle={rear_axle}/>
      <Caliper brakes={build.brakes} axle={rear_axle} mount={-90.0} rim_radius={-25.0}/>
    }
    :crankset => {
      <Chainrings crankset={build.crankset} bracket={bracket} angle={35.0}/>
      <Crank bracket={bracket} angle={35.0} of={:carbon}/>
    }
    :cassette => <CassetteArt cassette={build.cassette} axle={rear_axle}/>
    :derailleur => <DerailleurArt layout={layout}/>
    :levers => <LeversArt levers={build.levers} handlebar={build.handlebar} layout={layout}/>
    :handlebar => <HandlebarArt handlebar={build.handlebar} layout={layout}/>
    :saddle => <SaddleArt saddle={build.saddle} layout={layout}/>
    :extras => {
      <g opacity="0.2">
        <TireArt tires={build.tires} shape={shape} axle={carrying_axle(build, layout)}/>
      </g>
      <Fenders extras={build.extras} layout={layout}/>
      <LuggageArt extras={build.extras} handlebar={build.handlebar} layout={layout}/>
    }
  }
}
