import ../catalog/chassis { Fork, Frame }
import ../geometry/layout { Layout }
import ../geometry/point { Point }
import ./pen { Disc, Fill, Line, Material, Tube }

pub view FrameArt(frame: Frame, layout: Layout) {
  Layout { rear_axle, bracket, seat_top, head_top, .. } = layout
  girth = layout.shape.tubing.girth
  below_top = head_top.moved(layout.head_angle, girth * 0.75)
  above_crown = layout.on_fork(-girth * 0.75)
  down_joint = layout.on_fork(-girth * 1.1)

  <Tube path="M{bracket} L{seat_top.toward(bracket, 0.02)}" width={girth * 0.95}/>
  if frame == :dove {
    // Both tubes swoop, to leave room to step through, but not so far as to meet the front fender.
    <Tube path="M{below_top} Q{bracket.plus(180.0, -170.0)} {layout.top_joint()}" width={girth}/>
    <Tube path="M{down_joint} Q{bracket.plus(195.0, -75.0)} {bracket}" width={girth * 1.2}/>
  } else {
    <Tube path="M{below_top} L{layout.top_joint()}" width={girth}/>
    <Tube path="M{down_joint} L{bracket}" width={girth * 1.9 - 20.0}/>
  }
  <Tube path="M{below_top} L{above_crown}" width={girth * 1.35}/>
  <Tube path="M{rear_axle} L{layout.stay_joint()}" width={girth * 0.52}/>
  <Tube path="M{rear_axle} L{bracket}" width={girth * 0.68}/>
  <Disc at={bracket} radius={girth * 0.8} of={:paint}/>
  <Dropout at={rear_axle}/>
}

pub view ForkArt(fork: Fork, layout: Layout) {
  if fork.travel > 0 {
    <SprungLegs layout={layout} travel={F64(fork.travel)}/>
  } else if fork.axle == :quick_release {
    <SteelBlades layout={layout}/>
  } else {
    <CarbonBlades layout={layout}/>
  }
}

view SprungLegs(layout: Layout, travel: F64) {
  width = 27.0 + travel / 16.0
  (top, seal) = (layout.on_fork(30.0, 20.0), layout.on_fork(85.0 + travel, 20.0))
  foot = layout.on_fork(layout.shape.fork, 20.0)

  <Tube path="M{top} L{seal}" width={width} of={:gold}/>
  <Crown from={layout.on_fork(20.0)} to={top} width={width + 16.0} of={:carbon}/>
  <Line from={foot} to={layout.front_axle} width={34.0} of={:carbon}/>
  <Tube path="M{seal} L{foot}" width={width + 12.0} of={:carbon}/>
  <Line from={seal.toward(foot, 0.25)} to={seal.toward(foot, 0.6)} width={12.0} of={:paint}/>
  <Disc at={layout.front_axle} radius={8.0} of={:silver}/>
}

view SteelBlades(layout: Layout) {
  length = layout.shape.fork
  bend = "Q{layout.on_fork(length * 0.85)} {layout.front_axle}"

  <Tube path="M{layout.on_fork(14.0)} L{layout.on_fork(length * 0.5)} {bend}" width={23.0}/>
  <Crown from={layout.on_fork(9.0, -7.0)} to={layout.on_fork(9.0, 7.0)} width={26.0} of={:silver}/>
  <Dropout at={layout.front_axle}/>
}

view CarbonBlades(layout: Layout) {
  Layout { front_axle, .. } = layout
  (back, front) = (layout.on_fork(-20.0, -22.0), layout.on_fork(-20.0, 22.0))

  <Fill
    path="M{back} L{front} L{front_axle.plus(10.0, -4.0)} L{front_axle.plus(-10.0, 4.0)} Z"
    of={:paint}
  />
  <Tube path="M{layout.on_fork(24.0)} L{front_axle}" width={22.0}/>
  <Dropout at={layout.front_axle}/>
}

// It joins the legs above the tire, so unlike them it has to be drawn clear of it.
view Crown(from: Point, to: Point, width: F64, of: Material) {
  <g data-piece="crown"><Line from={from} to={to} width={width} of={of}/></g>
}

view Dropout(at: Point) {
  <Disc at={at} radius={17.0} of={:paint}/>
  <Disc at={at} radius={8.0} of={:silver}/>
}
