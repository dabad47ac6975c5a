// The whole bicycle, seen from its right. It goes in an <svg> whose units are millimeters.
import ../geometry/layout { Layout }
import ../rules/build { Build }
import ./frameset { ForkArt, FrameArt }
import ./wheels { TireArt, WheelArt }

pub view Bicycle(build: Build, layout: Layout) {
  <g style.color={build.paint.color} stroke-linecap="round" stroke-linejoin="round">
    for end, axle in [layout.rear_axle, layout.front_axle] key end {
      <g data-part="wheels"><WheelArt wheels={build.wheels} shape={layout.shape} axle={axle}/></g>
      <g data-part="tires"><TireArt tires={build.tires} shape={layout.shape} axle={axle}/></g>
    }
    <FrameArt frame={build.frame} layout={layout}/>
    <ForkArt fork={build.fork} layout={layout}/>
  </g>
}
