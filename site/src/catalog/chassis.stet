// The parts that a bicycle rolls and stops on. Every length is in millimeters.
//
// A shared code names a part by its row. So in all of the catalog's tables, add a new part at the
// end, and never move or remove one. rules/issued_codes.tests has a record of every row.
import ./standards { BrakeMount, Freehub, FrontAxle, Pull, RearAxle, Rim, Spindle, Usd }

// `max_width` and `max_radius` describe the largest tire that turns freely, and `fork_length` is
// what the frame was designed around.
pub table Frame | title: Str | price: Usd | grams: Int | axle: RearAxle | mount: BrakeMount
    | max_width: Int | max_radius: Int | fork_length: Int | bracket_drop: Int | spindle: Spindle
    | has_eyelets: Bool {
  swift     | "Swift Carbon Racer"   | 1649.00 | 980  | :thru          | :disc    | 32  | 345 | 370 | 70  | :road     | false
  linnet    | "Linnet Steel Classic" | 689.50  | 1890 | :quick_release | :caliper | 36  | 347 | 370 | 70  | :road     | true
  plover    | "Plover Gravel"        | 849.00  | 1620 | :thru          | :disc    | 50  | 362 | 395 | 72  | :road     | true
  albatross | "Albatross Tourer"     | 724.95  | 2450 | :quick_release | :disc    | 57  | 368 | 400 | 76  | :road     | true
  dove      | "Dove Step-Through"    | 389.99  | 2600 | :quick_release | :post    | 48  | 360 | 400 | 66  | :road     | true
  shrike    | "Shrike Hardtail"      | 779.00  | 1950 | :wide          | :disc    | 66  | 380 | 530 | 60  | :mountain | false
  ptarmigan | "Ptarmigan Fat Bike"   | 819.25  | 2150 | :fat           | :disc    | 122 | 404 | 490 | 60  | :fat      | true
  wren      | "Wren Mini Velo"       | 459.00  | 2050 | :quick_release | :disc    | 54  | 260 | 300 | -30 | :road     | true
}

// `length` is from the axle to the crown, and `rake` is how far the axle is ahead of the steering.
pub table Fork | title: Str | price: Usd | grams: Int | axle: FrontAxle | mount: BrakeMount
    | max_width: Int | max_radius: Int | length: Int | rake: Int | travel: Int | has_eyelets: Bool {
  aero        | "Quill Aero Carbon"    | 379.00 | 370  | :thru          | :disc    | 32  | 345 | 370 | 45 | 0   | false
  lugged      | "Anvil Lugged Steel"   | 164.50 | 720  | :quick_release | :caliper | 36  | 347 | 370 | 48 | 0   | true
  gravel      | "Quill Gravel Carbon"  | 329.95 | 480  | :thru          | :disc    | 53  | 366 | 395 | 50 | 0   | true
  gravel_air  | "Thermal Gravel 30"    | 649.00 | 1250 | :thru          | :disc    | 50  | 362 | 420 | 50 | 30  | false
  touring     | "Anvil Touring Disc"   | 149.00 | 1100 | :quick_release | :disc    | 57  | 370 | 400 | 48 | 0   | true
  town        | "Anvil Town"           | 79.99  | 1050 | :quick_release | :post    | 48  | 364 | 400 | 55 | 0   | true
  town_coil   | "Thermal Town 40"      | 134.75 | 1900 | :quick_release | :post    | 48  | 362 | 425 | 44 | 40  | true
  rigid_trail | "Quill Rigid Trail"    | 419.00 | 690  | :wide          | :disc    | 76  | 395 | 505 | 48 | 0   | true
  trail_120   | "Thermal Air 120"      | 559.99 | 1780 | :wide          | :disc    | 62  | 378 | 530 | 44 | 120 | false
  trail_140   | "Thermal Air 140"      | 789.00 | 1990 | :wide          | :disc    | 70  | 384 | 552 | 44 | 140 | false
  fat         | "Quill Snowshoe"       | 349.50 | 760  | :fat           | :disc    | 125 | 412 | 490 | 51 | 0   | true
  fat_air     | "Thermal Blizzard 100" | 699.00 | 2200 | :fat           | :disc    | 110 | 392 | 512 | 51 | 100 | false
  mini        | "Anvil Twenty"         | 109.00 | 780  | :quick_release | :disc    | 54  | 266 | 300 | 35 | 0   | true
}

// A pair of wheels. The rims take tires from `min_tire` to `max_tire` wide.
pub table Wheels | title: Str | price: Usd | grams: Int | rim: Rim | front: FrontAxle
    | rear: RearAxle | is_disc: Bool | freehub: Freehub | min_tire: Int | max_tire: Int | depth: Int
    | spokes: Int {
  polished   | "Halo Polished 32"   | 289.00  | 1850 | :iso_622 | :quick_release | :quick_release | false | :standard | 23 | 40  | 19 | 32
  sprint     | "Halo Sprint 38"     | 519.50  | 1590 | :iso_622 | :quick_release | :quick_release | false | :micro    | 23 | 32  | 38 | 20
  expedition | "Halo Expedition 36" | 339.95  | 2250 | :iso_622 | :quick_release | :quick_release | true  | :standard | 32 | 57  | 21 | 36
  all_road   | "Orbit All-Road"     | 449.00  | 1740 | :iso_622 | :thru          | :thru          | true  | :standard | 28 | 50  | 26 | 28
  carbon_35  | "Orbit Carbon 35"    | 1099.00 | 1420 | :iso_622 | :thru          | :thru          | true  | :micro    | 28 | 50  | 35 | 24
  carbon_60  | "Orbit Carbon 60"    | 1389.99 | 1560 | :iso_622 | :thru          | :thru          | true  | :micro    | 25 | 32  | 60 | 20
  byway      | "Orbit Byway 650B"   | 479.00  | 1690 | :iso_584 | :thru          | :thru          | true  | :standard | 38 | 60  | 23 | 28
  trail      | "Boulder Trail 29"   | 529.00  | 1960 | :iso_622 | :wide          | :wide          | true  | :micro    | 50 | 66  | 22 | 32
  play       | "Boulder Play 27.5"  | 398.50  | 2050 | :iso_584 | :wide          | :wide          | true  | :standard | 47 | 70  | 22 | 32
  fat        | "Boulder Drift 80"   | 599.00  | 2900 | :iso_559 | :fat           | :fat           | true  | :standard | 95 | 125 | 20 | 32
  mini       | "Halo Twenty"        | 239.00  | 1480 | :iso_406 | :quick_release | :quick_release | true  | :standard | 28 | 54  | 22 | 24
}

pub type Tread = slick | fine | knobby
pub type Sidewall = black | tan | cream

// A pair of tires.
pub table Tires | title: Str | price: Usd | grams: Int | rim: Rim | width: Int | tread: Tread
    | sidewall: Sidewall {
  race_25   | "Whippet 25"         | 129.98 | 440  | :iso_622 | 25  | :slick  | :black
  road_28   | "Whippet Cotton 28"  | 139.90 | 520  | :iso_622 | 28  | :slick  | :tan
  road_32   | "Lurcher 32"         | 99.98  | 640  | :iso_622 | 32  | :slick  | :black
  town_38   | "Spaniel 38"         | 69.50  | 1300 | :iso_622 | 38  | :slick  | :cream
  gravel_40 | "Terrier 40"         | 119.90 | 940  | :iso_622 | 40  | :fine   | :tan
  gravel_50 | "Terrier 50"         | 133.50 | 1240 | :iso_622 | 50  | :fine   | :black
  plush_47  | "Basset 47"          | 124.00 | 1060 | :iso_584 | 47  | :fine   | :tan
  race_57   | "Pointer 29 × 2.25"  | 137.98 | 1400 | :iso_622 | 57  | :knobby | :tan
  trail_64  | "Mastiff 29 × 2.5"   | 159.98 | 2100 | :iso_622 | 64  | :knobby | :black
  trail_66  | "Mastiff 27.5 × 2.6" | 154.50 | 2000 | :iso_584 | 66  | :knobby | :black
  fat_100   | "Husky 26 × 4.0"     | 199.00 | 2600 | :iso_559 | 100 | :knobby | :tan
  fat_120   | "Husky 26 × 4.8"     | 249.90 | 3150 | :iso_559 | 120 | :knobby | :black
  mini_35   | "Corgi 35"           | 64.98  | 560  | :iso_406 | 35  | :slick  | :tan
  mini_50   | "Corgi 50"           | 74.50  | 980  | :iso_406 | 50  | :fine   | :black
}

// A tire is taken to be as tall as it is wide.
pub fn Tires.radius(self) -> Int { @rim.radius + @width }

// A pair of brakes. `rotor` is a disc's diameter.
pub table Brakes | title: Str | price: Usd | grams: Int | mount: BrakeMount | pull: Pull
    | rotor: Int? = none {
  caliper    | "Anchor Dual Pivot"      | 84.99  | 350 | :caliper | :cable
  v_brake    | "Anchor V"               | 42.50  | 390 | :post    | :cable
  cable_disc | "Anchor Cable Disc"      | 129.00 | 590 | :disc    | :cable     | 160
  hydro_160  | "Limpet Hydro 160"       | 219.95 | 520 | :disc    | :hydraulic | 160
  hydro_200  | "Limpet Four-Piston 200" | 334.00 | 780 | :disc    | :hydraulic | 200
}
