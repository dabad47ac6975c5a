// The whole bicycle, seen from its right. It goes in an <svg> whose units are millimeters.
import ../catalog/parts { Slot }
import ../geometry/layout { Layout }
import ../geometry/point { Point }
import ../rules/build { Build }
import ./brakes { Calipers, Rotor }
import ./cockpit { HandlebarArt, LeversArt, SaddleArt, Seatpost }
import ./extras { Fenders, LuggageArt }
import ./frameset { ForkArt, FrameArt }
import ./gearing { CassetteArt, ChainArt, Chainrings, Crank, DerailleurArt }
import ./motion { Motion }
import ./pen { Turned }
import ./wheels { TireArt, WheelArt }

// These are in order from the far side to the near one.
table Layer  | slot: Slot {
  far_crank  | :crankset
  rotors     | :brakes
  wheels     | :wheels
  tires      | :tires
  cassette   | :cassette
  fenders    | :extras
  calipers   | :brakes
  seatpost   | :saddle
  saddle     | :saddle
  frame      | :frame
  fork       | :fork
  chainrings | :crankset
  chain      | :cassette
  luggage    | :extras
  handlebar  | :handlebar
  levers     | :levers
  derailleur | :derailleur
  near_crank | :crankset
}

pub view Bicycle(
  build: Build,
  layout: Layout,
  moved: Motion = Motion {},
  slots: [Slot] = Slot.all,
  on.pick: Slot,
) {
  <g class="bicycle" style.color={build.paint.color} stroke-linecap="round" stroke-linejoin="round">
    for layer in Layer.all if slots.has(layer.slot) {
      // This is only a shortcut for the pointer, since the catalog's tabs do the same.
      <g data-layer={layer.name} role="presentation" on.click={on.pick(layer.slot)}>
        <LayerArt layer={layer} build={build} layout={layout} moved={moved}/>
      </g>
    }
  </g>
}

view LayerArt(layer: Layer, build: Build, layout: Layout, moved: Motion) {
  Layout { shape, rear_axle, bracket, .. } = layout

  match layer {
    :far_crank => <Crank bracket={bracket} angle={moved.cranks + 180.0} of={:gunmetal}/>
    :rotors => <OnBothAxles layout={layout} degrees={moved.wheels}>
      view part(axle) { <Rotor brakes={build.brakes} axle={axle}/> }
    </OnBothAxles>
    :wheels => <OnBothAxles layout={layout} degrees={moved.wheels}>
      view part(axle) {
        <WheelArt wheels={build.wheels} shape={shape} axle={axle}/>
      }
    </OnBothAxles>
    :tires => <OnBothAxles layout={layout} degrees={moved.wheels}>
      view part(axle) {
        <TireArt tires={build.tires} shape={shape} axle={axle}/>
      }
    </OnBothAxles>
    :cassette => <Turned around={rear_axle} degrees={moved.wheels}>
      <CassetteArt cassette={build.cassette} axle={rear_axle}/>
    </Turned>
    :fenders => <Fenders extras={build.extras} layout={layout}/>
    :calipers => <Calipers brakes={build.brakes} layout={layout}/>
    :seatpost => <Seatpost layout={layout}/>
    :saddle => <SaddleArt saddle={build.saddle} layout={layout}/>
    :frame => <FrameArt frame={build.frame} layout={layout}/>
    :fork => <ForkArt fork={build.fork} layout={layout}/>
    :chainrings => <Chainrings crankset={build.crankset} bracket={bracket} angle={moved.cranks}/>
    :chain => <ChainArt layout={layout} travel={moved.chain}/>
    :luggage => <LuggageArt extras={build.extras} handlebar={build.handlebar} layout={layout}/>
    :handlebar => <HandlebarArt handlebar={build.handlebar} layout={layout}/>
    :levers => <LeversArt levers={build.levers} handlebar={build.handlebar} layout={layout}/>
    :derailleur => <DerailleurArt layout={layout}/>
    :near_crank => <Crank bracket={bracket} angle={moved.cranks} of={:carbon}/>
  }
}

view OnBothAxles(layout: Layout, degrees: F64, part: view(Point)) {
  for end, axle in [layout.rear_axle, layout.front_axle] key end {
    <Turned around={axle} degrees={degrees}>part(axle)</Turned>
  }
}
