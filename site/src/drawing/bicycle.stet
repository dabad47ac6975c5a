// The whole bicycle, seen from its right. It goes in an <svg> whose units are millimeters.
import ../catalog/parts { Slot }
import ../geometry/layout { Layout }
import ../rules/build { Build }
import ./brakes { Calipers, Rotor }
import ./cockpit { HandlebarArt, LeversArt, SaddleArt, Seatpost }
import ./extras { Fenders, LuggageArt }
import ./frameset { ForkArt, FrameArt }
import ./gearing { CassetteArt, ChainArt, Chainrings, Crank, DerailleurArt }
import ./motion { Motion }
import ./pen { Turned }
import ./wheels { TireArt, WheelArt }

// The parts are in order from the far side to the near one.
pub view Bicycle(build: Build, layout: Layout, moved: Motion = Motion {}) {
  Layout { shape, rear_axle, front_axle, bracket, .. } = layout

  <g style.color={build.paint.color} stroke-linecap="round" stroke-linejoin="round">
    <Layer slot={:crankset}>
      <Crank bracket={bracket} angle={moved.cranks + 180.0} of={:gunmetal}/>
    </Layer>
    for end, axle in [rear_axle, front_axle] key end {
      <Turned around={axle} degrees={moved.wheels}>
        <Layer slot={:brakes}><Rotor brakes={build.brakes} axle={axle}/></Layer>
        <Layer slot={:wheels}><WheelArt wheels={build.wheels} shape={shape} axle={axle}/></Layer>
        <Layer slot={:tires}><TireArt tires={build.tires} shape={shape} axle={axle}/></Layer>
      </Turned>
    }
    <Layer slot={:cassette}>
      <Turned around={rear_axle} degrees={moved.wheels}>
        <CassetteArt cassette={build.cassette} axle={rear_axle}/>
      </Turned>
    </Layer>
    <Layer slot={:extras}><Fenders extras={build.extras} layout={layout}/></Layer>
    <Layer slot={:brakes}><Calipers brakes={build.brakes} layout={layout}/></Layer>
    <Layer slot={:saddle}>
      <Seatpost layout={layout}/><SaddleArt saddle={build.saddle} layout={layout}/>
    </Layer>
    <Layer slot={:frame}><FrameArt frame={build.frame} layout={layout}/></Layer>
    <Layer slot={:fork}><ForkArt fork={build.fork} layout={layout}/></Layer>
    <Layer slot={:crankset}>
      <Chainrings crankset={build.crankset} bracket={bracket} angle={moved.cranks}/>
    </Layer>
    <Layer slot={:cassette}><ChainArt layout={layout} travel={moved.chain}/></Layer>
    <Layer slot={:extras}><LuggageArt extras={build.extras} layout={layout}/></Layer>
    <Layer slot={:handlebar}><HandlebarArt handlebar={build.handlebar} layout={layout}/></Layer>
    <Layer slot={:levers}>
      <LeversArt levers={build.levers} handlebar={build.handlebar} layout={layout}/>
    </Layer>
    <Layer slot={:derailleur}><DerailleurArt layout={layout}/></Layer>
    <Layer slot={:crankset}><Crank bracket={bracket} angle={moved.cranks} of={:carbon}/></Layer>
  </g>
}

view Layer(slot: Slot, children: view()) { <g data-part={slot.name}>children()</g> }
