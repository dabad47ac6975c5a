// The parts that make up the gears. Sprockets are listed by their teeth, smallest first.
import ./standards { Clamp, Freehub, Pull, Spindle, Usd }

pub table Crankset | title: Str                  | price: Usd | grams: Int | spindle: Spindle | rings: [Int] {
  race             | "Meridian Race 53/39"       | 289.00     | 990        | :road            | [39, 53]
  compact          | "Meridian Compact 50/34"    | 199.99     | 1030       | :road            | [34, 50]
  adventure        | "Meridian Adventure 46/30"  | 214.50     | 1040       | :road            | [30, 46]
  triple           | "Packhorse Triple 48/36/26" | 139.95     | 1350       | :road            | [26, 36, 48]
  single_40        | "Meridian Solo 40"          | 149.00     | 860        | :road            | [40]
  single_52        | "Meridian Solo 52"          | 159.00     | 920        | :road            | [52]
  trail            | "Scree Solo 32"             | 169.99     | 930        | :mountain        | [32]
  trail_double     | "Scree Double 36/26"        | 154.25     | 1150       | :mountain        | [26, 36]
  fat              | "Scree Wide 28"             | 189.00     | 1010       | :fat             | [28]
}

pub fn Crankset.smallest(self) -> Int { @rings[0] }
pub fn Crankset.largest(self) -> Int { @rings[@rings.size - 1] }

pub table Cassette | title: Str        | price: Usd | grams: Int | freehub: Freehub | cogs: [Int] {
  nine_25          | "Packhorse 12–25" | 49.99      | 510        | :standard        | [12, 13, 14, 15, 17, 19, 21, 23, 25]
  nine_34          | "Packhorse 11–34" | 56.50      | 660        | :standard        | [11, 13, 15, 17, 20, 23, 26, 30, 34]
  eleven_28        | "Meridian 11–28"  | 94.00      | 520        | :standard        | [11, 12, 13, 14, 15, 17, 19, 21, 23, 25, 28]
  eleven_34        | "Meridian 11–34"  | 104.95     | 620        | :standard        | [11, 13, 15, 17, 19, 21, 23, 25, 27, 30, 34]
  eleven_42        | "Scree 11–42"     | 119.00     | 700        | :standard        | [11, 13, 15, 17, 19, 21, 24, 28, 32, 37, 42]
  twelve_30        | "Zenith 10–30"    | 259.00     | 470        | :micro           | [10, 11, 12, 13, 14, 15, 17, 19, 21, 24, 27, 30]
  twelve_36        | "Zenith 11–36"    | 164.99     | 630        | :standard        | [11, 12, 13, 14, 15, 17, 19, 21, 24, 28, 32, 36]
  twelve_44        | "Zenith 10–44"    | 244.50     | 640        | :micro           | [10, 11, 13, 15, 17, 19, 21, 24, 28, 32, 38, 44]
  twelve_50        | "Scree 11–50"     | 139.99     | 880        | :standard        | [11, 13, 15, 17, 19, 22, 25, 28, 32, 36, 42, 50]
  twelve_52        | "Scree 10–52"     | 269.00     | 720        | :micro           | [10, 12, 14, 16, 18, 21, 24, 28, 32, 36, 42, 52]
}

pub fn Cassette.speeds(self) -> Int { @cogs.size }
pub fn Cassette.smallest(self) -> Int { @cogs[0] }
pub fn Cassette.largest(self) -> Int { @cogs[@cogs.size - 1] }

// The rear gear changer. `capacity` is how much slack chain it can take up, counted in teeth, and
// `cage` is the distance between its two pulleys in millimeters.
pub table Derailleur | title: Str | price: Usd | grams: Int | speeds: Int | max_cog: Int
    | capacity: Int | cage: Int {
  nine_short    | "Packhorse 9 Short"  | 38.99  | 250 | 9  | 34 | 31 | 60
  nine_long     | "Packhorse 9 Long"   | 52.50  | 310 | 9  | 36 | 45 | 92
  eleven_short  | "Meridian 11 Short"  | 74.00  | 210 | 11 | 34 | 33 | 62
  eleven_medium | "Meridian 11 Medium" | 89.95  | 240 | 11 | 36 | 39 | 78
  eleven_long   | "Scree 11 Long"      | 109.00 | 290 | 11 | 42 | 47 | 96
  twelve_short  | "Zenith 12 Short"    | 249.00 | 200 | 12 | 33 | 36 | 68
  twelve_medium | "Zenith 12 Medium"   | 274.99 | 260 | 12 | 44 | 41 | 82
  twelve_long   | "Scree 12 Long"      | 144.50 | 300 | 12 | 52 | 42 | 94
}

// The brake levers and the shifters, which come as one set.
pub table Levers | title: Str | price: Usd | grams: Int | clamp: Clamp | speeds: Int
    | max_rings: Int | pull: Pull {
  drop_nine         | "Packhorse Drop 3×9"       | 139.00 | 520 | :drop | 9  | 3 | :cable
  drop_eleven       | "Meridian Drop 2×11"       | 209.99 | 480 | :drop | 11 | 2 | :cable
  drop_eleven_hydro | "Meridian Drop Hydro 2×11" | 319.00 | 590 | :drop | 11 | 2 | :hydraulic
  drop_twelve       | "Zenith Drop 2×12"         | 349.00 | 400 | :drop | 12 | 2 | :cable
  drop_twelve_hydro | "Zenith Drop Hydro 2×12"   | 489.50 | 470 | :drop | 12 | 2 | :hydraulic
  flat_nine         | "Packhorse Trigger 3×9"    | 54.95  | 420 | :flat | 9  | 3 | :cable
  flat_eleven       | "Meridian Trigger 2×11"    | 94.00  | 390 | :flat | 11 | 2 | :cable
  flat_eleven_hydro | "Scree Trigger Hydro 2×11" | 139.99 | 440 | :flat | 11 | 2 | :hydraulic
  flat_twelve_hydro | "Scree Trigger Hydro 1×12" | 159.00 | 360 | :flat | 12 | 1 | :hydraulic
}
