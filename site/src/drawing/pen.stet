// The few marks that every part is drawn with.
import ../geometry/point { Point }

// `paint` is whatever CSS color the drawing is given.
pub table Material | color: Literal {
  paint            | "currentColor"
  rubber           | "#25272b"
  carbon           | "#34383f"
  gunmetal         | "#5b626b"
  steel            | "#8d949c"
  silver           | "#c3c9cf"
  gold             | "#c79a4b"
  tan              | "#c69a62"
  cream            | "#eee0bf"
  leather          | "#8a4f26"
  canvas           | "#c5742f"
  dark_canvas      | "#9a5620"
}

pub view Stroke(path: Str, width: F64, of: Material) {
  <path d={path} fill="none" stroke={of.color} stroke-width={width}/>
}

pub view Line(from: Point, to: Point, width: F64, of: Material) {
  <Stroke path="M{from} L{to}" width={width} of={of}/>
}

// A stroke with a highlight, which makes it look round.
pub view Tube(path: Str, width: F64, of: Material = :paint) {
  <Stroke path={path} width={width} of={of}/>
  <path
    d={path}
    fill="none"
    stroke="white"
    stroke-opacity="0.22"
    stroke-width={width * 0.2}
    transform="translate({-width * 0.12} {-width * 0.2})"
  />
}

pub view Fill(path: Str, of: Material) {
  <path d={path} fill={of.color} stroke={of.color} stroke-width="4"/>
}

pub view Disc(at: Point, radius: F64, of: Material) {
  <circle cx={at.x} cy={at.y} r={radius} fill={of.color}/>
}

// A band that reaches `width` inward from `radius`.
pub view Ring(at: Point, radius: F64, width: F64, of: Material) {
  <circle
    cx={at.x}
    cy={at.y}
    r={radius - width / 2.0}
    fill="none"
    stroke={of.color}
    stroke-width={width}
  />
}

// The same, broken into `count` blocks.
pub view BrokenRing(at: Point, radius: F64, width: F64, count: Int, of: Material) {
  <circle
    cx={at.x}
    cy={at.y}
    r={radius - width / 2.0}
    fill="none"
    stroke={of.color}
    stroke-width={width}
    pathLength={count * 20}
    stroke-dasharray="11 9"
    stroke-linecap="butt"
  />
}

pub view Turned(around: Point, degrees: F64, children: view()) {
  <g transform="rotate({degrees} {around.x} {around.y})">children()</g>
}

// Its children are measured from `point`.
pub view At(point: Point, children: view()) {
  <g transform="translate({point.x} {point.y})">children()</g>
}
