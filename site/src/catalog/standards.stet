// The standards by which one part is joined to another. Every length is in millimeters.

pub type Usd = Decimal(2)

pub table FrontAxle | label: Str {
  quick_release     | "9×100 quick-release"
  thru              | "12×100 thru-axle"
  wide              | "15×110 thru-axle"
  fat               | "15×150 thru-axle"
}

pub table RearAxle | label: Str {
  quick_release    | "10×135 quick-release"
  thru             | "12×142 thru-axle"
  wide             | "12×148 thru-axle"
  fat              | "12×197 thru-axle"
}

// The radius is to where the tire's bead sits, rounded up to a whole millimeter.
pub table Rim | label: Str | radius: Int {
  iso_406     | "20-inch"  | 203
  iso_559     | "26-inch"  | 280
  iso_584     | "650B"     | 292
  iso_622     | "700C"     | 311
}

pub table BrakeMount | label: Str {
  caliper            | "caliper brakes"
  post               | "V-brakes"
  disc               | "disc brakes"
}

pub table Pull | label: Str = name {
  cable        | "cable-pull"
  hydraulic
}

// How far apart the cranks are, which has to suit the width of the frame's stays.
pub table Spindle | label: Str = name {
  road
  mountain
  fat             | "fat-bike"
}

pub table Freehub | label: Str = name {
  standard
  micro
}

pub table Clamp | label: Str = name {
  drop
  flat
}
