import ../catalog/drivetrain { Levers }
import ../catalog/finishing { Handlebar, Saddle }
import ../geometry/layout { Layout }
import ../geometry/point { Point }
import ./pen { At, Disc, Fill, Line, Material, Stroke, Tube }

// `outline` and `lever` are measured from the stem's clamp.
data Bend { steerer: F64, stem: F64, outline: Text, grip: Text, lever: Point }

fn bend(handlebar: Handlebar) -> Bend {
  match handlebar {
    :race => Bend {
      steerer: 32.0,
      stem: 110.0,
      outline: "M0,0",
      grip: "M8,0 L45,0 C125,0 125,138 30,142 L-25,146",
      lever: Point(88.0, 14.0),
    }
    :gravel => Bend {
      steerer: 52.0,
      stem: 80.0,
      outline: "M0,0",
      grip: "M8,0 L35,-2 C105,-2 105,104 25,112 L-35,122",
      lever: Point(74.0, 10.0),
    }
    :flat => Bend {
      steerer: 60.0,
      stem: 100.0,
      outline: "M0,0",
      grip: "M0,0 L-34,-4",
      lever: Point(-6.0, 0.0),
    }
    :riser => Bend {
      steerer: 36.0,
      stem: 45.0,
      outline: "M0,0 L-14,-34",
      grip: "M-16,-36 L-58,-44",
      lever: Point(-16.0, -36.0),
    }
    :swept => Bend {
      steerer: 115.0,
      stem: 60.0,
      outline: "M0,0 C45,-45 10,-82 -70,-78 L-120,-72",
      grip: "M-110,-73 L-210,-60",
      lever: Point(-85.0, -76.0),
    }
  }
}

fn steerer_top(handlebar: Handlebar, layout: Layout) -> Point {
  layout.head_top.moved(layout.head_angle, -bend(handlebar).steerer)
}

pub fn bar_clamp(handlebar: Handlebar, layout: Layout) -> Point {
  steerer_top(handlebar, layout).moved(layout.head_angle - 84.0, bend(handlebar).stem)
}

pub fn lever_clamp(handlebar: Handlebar, layout: Layout) -> Point {
  lever = bend(handlebar).lever
  bar_clamp(handlebar, layout).plus(lever.x, lever.y)
}

// How far forward a bar with a flat clamp is drawn, with its lever. The swept bar's bend reaches
// 32 mm past the stem, and the others' levers reach 64 mm past their own clamps.
pub fn flat_bar_front(handlebar: Handlebar, layout: Layout) -> F64 {
  max(bar_clamp(handlebar, layout).x + 32.0, lever_clamp(handlebar, layout).x + 64.0)
}

pub view HandlebarArt(handlebar: Handlebar, layout: Layout) {
  clamp = bar_clamp(handlebar, layout)
  metal: Material = if handlebar == :swept { :silver } else { :carbon }
  wrap: Material = if handlebar is :swept | :gravel { :leather } else { :rubber }

  <Tube
    path="M{layout.head_top.moved(layout.head_angle, -6.0)} L{steerer_top(handlebar, layout)} L{clamp}"
    width={31.0}
    of={metal}
  />
  <At point={clamp}>
    <Tube path={bend(handlebar).outline} width={23.0} of={metal}/>
    <Disc at={Point(0.0, 0.0)} radius={21.0} of={metal}/>
    <Tube path={bend(handlebar).grip} width={29.0} of={wrap}/>
  </At>
}

pub view LeversArt(levers: Levers, handlebar: Handlebar, layout: Layout) {
  blade: Material = if levers.pull == :hydraulic { :gunmetal } else { :silver }

  <At point={lever_clamp(handlebar, layout)}>
    if levers.clamp == :drop {
      <Stroke path="M62,-18 C78,30 58,70 62,112" width={14.0} of={blade}/>
      <Fill path="M-10,-14 Q30,-14 44,-38 Q62,-52 72,-30 Q74,0 50,8 L8,22 Z" of={:rubber}/>
    } else {
      // On a swept bar the grips point backward, and so does the lever.
      <Stroke
        path={
          if handlebar == :swept { "M0,0 Q4,36 -20,40 L-95,56" } else { "M0,0 L48,20 Q66,28 52,42" }
        }
        width={11.0}
        of={blade}
      />
      <Stroke path="M2,-8 L6,16" width={22.0} of={:gunmetal}/>
    }
  </At>
}

pub view Seatpost(layout: Layout) {
  Layout { saddle, seat_top, bracket, .. } = layout

  <Tube path="M{seat_top} L{saddle.toward(bracket, 0.055)}" width={24.0} of={:gunmetal}/>
  <Line
    from={seat_top}
    to={seat_top.toward(bracket, 0.01)}
    width={layout.shape.tubing.girth + 5.0}
    of={:rubber}
  />
}

pub view SaddleArt(saddle: Saddle, layout: Layout) {
  <At point={layout.saddle}>
    <Stroke path="M-105,8 L-50,38 L50,38 L110,12" width={7.0} of={:steel}/>
    match saddle {
      :race => <Fill
        path="M-130,-10 Q-60,6 20,0 L112,0 Q134,6 126,18 L30,16 Q-70,34 -126,2 Z"
        of={:rubber}
      />
      :all_day => <Fill
        path="M-135,-16 Q-50,-2 20,-5 L115,-4 Q142,6 130,24 L30,22 Q-70,40 -130,12 Q-144,-4 -135,-16 Z"
        of={:rubber}
      />
      :leather => {
        <Fill
          path="M-135,-18 Q-20,6 118,-12 Q142,-8 134,16 Q80,18 40,34 Q-10,48 -50,22 L-132,10 Z"
          of={:leather}
        />
        <Stroke path="M-122,-4 h1 M-96,1 h1 M120,2 h1" width={10.0} of={:gold}/>
      }
      :sprung => {
        <Stroke
          path="M-95,20 l-18,8 l36,8 l-36,8 l36,8 l-36,8 l18,8 L-30,40"
          width={6.0}
          of={:steel}
        />
        <Fill
          path="M-130,-28 Q-80,-32 -20,-14 L100,-14 Q130,-4 116,22 L-122,24 Q-152,0 -130,-28 Z"
          of={:leather}
        />
      }
    }
  </At>
}
