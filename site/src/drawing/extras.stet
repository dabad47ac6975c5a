import ../catalog/finishing { Extras, Handlebar }
import ../geometry/layout { Layout }
import ../geometry/point { Point, arc }
import ../rules/fit
import ./cockpit
import ./pen { At, Disc, Fill, Line, Stroke, Tube }

const fender_thickness = 9.0

pub view Fenders(extras: Extras, layout: Layout) {
  if extras.has_fenders {
    // A fender stays within the room that the rules keep for it.
    radius = layout.shape.tire_radius + F64(fit.fender_room) - fender_thickness / 2.0
    <Fender axle={layout.rear_axle} radius={radius} from={172.0} to={366.0}/>
    <Fender axle={layout.front_axle} radius={radius} from={160.0} to={298.0}/>
  }
}

view Fender(axle: Point, radius: F64, from: F64, to: F64) {
  <Line from={axle} to={axle.moved(from + 14.0, radius)} width={5.0} of={:steel}/>
  <Tube path={arc(axle, radius, from, to)} width={fender_thickness}/>
}

pub view LuggageArt(extras: Extras, handlebar: Handlebar, layout: Layout) {
  luggage = extras.luggage else return

  match luggage {
    :panniers => <Panniers layout={layout}/>
    :basket => <Basket handlebar={handlebar} layout={layout}/>
    :frame_bags => <FrameBags layout={layout}/>
  }
}

view Panniers(layout: Layout) {
  deck = layout.rear_axle.plus(-50.0, -layout.shape.tire_radius - 50.0)

  <Stroke
    path="M{deck.plus(-190.0, 0.0)} L{deck.plus(170.0, 0.0)} L{layout.rear_axle.toward(layout.stay_joint(), 0.88)} M{deck} L{layout.rear_axle}"
    width={11.0}
    of={:carbon}
  />
  <At point={deck}>
    <Fill path="M-155,12 H150 L125,265 Q120,290 95,290 H-110 Q-135,290 -138,265 Z" of={:canvas}/>
    <Fill
      path="M-160,10 H155 L148,105 Q145,125 122,125 H-130 Q-152,125 -155,105 Z"
      of={:dark_canvas}
    />
    <Stroke path="M-80,16 V175 M72,16 V175" width={16.0} of={:rubber}/>
    <Stroke path="M-80,138 v8 M72,138 v8" width={20.0} of={:silver}/>
  </At>
}

// The basket moves forward to clear the bar, unless that's a drop bar, whose clash has to show.
fn basket_corner(handlebar: Handlebar, layout: Layout) -> Point {
  behind = match handlebar.clamp {
    :drop => layout.crown.x
    :flat => max(layout.crown.x, cockpit.flat_bar_front(handlebar, layout))
  }

  Point(behind + 45.0, layout.crown.y - 45.0)
}

view Basket(handlebar: Handlebar, layout: Layout) {
  corner = basket_corner(handlebar, layout)

  <Stroke
    path="M{layout.on_fork(-45.0, 20.0)} L{corner.plus(220.0, 0.0)} L{layout.front_axle}"
    width={8.0}
    of={:steel}
  />
  <At point={corner}>
    <Fill path="M10,0 H280 L312,-210 H-18 Z" of={:tan}/>
    <Stroke
      path="M8,-42 H282 M2,-84 H288 M-4,-126 H295 M-9,-168 H301 M60,-3 L46,-210 M117,-3 L113,-210 M174,-3 L180,-210 M230,-3 L247,-210"
      width={4.0}
      of={:dark_canvas}
    />
    <Stroke path="M-18,-210 H312" width={20.0} of={:dark_canvas}/>
  </At>
}

view FrameBags(layout: Layout) {
  roll = layout.head_top.plus(128.0, 22.0)

  <At point={layout.saddle}>
    <Fill path="M0,58 L18,135 Q-170,190 -385,105 L-372,-5 Q-180,45 0,58 Z" of={:canvas}/>
    <Stroke path="M-382,103 L-370,-3" width={22.0} of={:dark_canvas}/>
    <Stroke path="M-70,42 L-100,150 M-30,105 L30,100" width={13.0} of={:rubber}/>
  </At>
  <Disc at={roll} radius={82.0} of={:canvas}/>
  <Line from={roll.plus(-42.0, 42.0)} to={roll.plus(42.0, -42.0)} width={22.0} of={:dark_canvas}/>
}
