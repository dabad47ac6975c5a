// The parts that a rider touches, and the choices that cost nothing.
import json { Json }
import ./standards { Clamp, Usd }

pub table Handlebar | title: Str             | price: Usd | grams: Int | clamp: Clamp | summary: Str {
  race              | "Tiller Deep Drop"     | 149.00     | 480        | :drop        | "long and low"
  gravel            | "Tiller Shallow Flare" | 114.95     | 540        | :drop        | "short, with flared ends"
  flat              | "Tiller Flat"          | 69.00      | 470        | :flat        | "straight and quick"
  riser             | "Tiller Riser"         | 94.50      | 560        | :flat        | "wide, on a short stem"
  swept             | "Tiller Promenade"     | 79.99      | 720        | :flat        | "swept back, to sit upright"
}

pub table Saddle | title: Str       | price: Usd | grams: Int | summary: Str {
  race           | "Perch Blade"    | 219.00     | 350        | "Thin, on carbon rails"
  all_day        | "Perch All-Day"  | 99.95      | 560        | "Padded for long rides"
  leather        | "Perch Leather"  | 174.50     | 830        | "Riveted hide that takes your shape"
  sprung         | "Perch Armchair" | 84.00      | 1150       | "Wide, on two coil springs"
}

pub type Luggage = panniers | basket | frame_bags

pub table Extras | title: Str | price: Usd | grams: Int | has_fenders: Bool | luggage: Luggage?
    | summary: Str {
  bare        | "No extras"              | 0.00   | 0    | false | none        | "Just the bicycle"
  fenders     | "Drizzle Fenders"        | 59.95  | 520  | true  | none        | "Fenders, front and rear"
  panniers    | "Mule Rack and Panniers" | 189.00 | 2100 | false | :panniers   | "A rear rack with two bags"
  touring     | "Mule Grand Tour Kit"    | 239.50 | 2620 | true  | :panniers   | "Fenders, a rack and two bags"
  market      | "Market Day Kit"         | 109.99 | 1480 | true  | :basket     | "Fenders and a wicker basket"
  bikepacking | "Bivouac Bags"           | 164.00 | 790  | false | :frame_bags | "Two bags that strap to any frame"
}

pub fn Extras.needs_eyelets(self) -> Bool { @has_fenders or @luggage == :panniers }

// `step` is how many sizes it is above a medium.
pub table FrameSize | title: Str | letter: Str | step: Int | riders: Str {
  small             | "Small"    | "S"         | -1        | "155–169 cm"
  medium            | "Medium"   | "M"         | 0         | "170–182 cm"
  large             | "Large"    | "L"         | 1         | "183–196 cm"
}

pub FrameSize is Json

pub table Paint | title: Str | color: Literal {
  tomato        | "Tomato"   | "#d9432f"
  marigold      | "Marigold" | "#f0a81f"
  moss          | "Moss"     | "#4f7d45"
  seafoam       | "Seafoam"  | "#6cc5b3"
  lagoon        | "Lagoon"   | "#14808f"
  cobalt        | "Cobalt"   | "#2a55c0"
  plum          | "Plum"     | "#7d3c7a"
  blossom       | "Blossom"  | "#ee93a8"
  slate         | "Slate"    | "#4d5661"
}
