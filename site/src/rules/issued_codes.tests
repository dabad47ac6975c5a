// People keep their codes, so this records what the codes that have been given out mean. When a
// part is added to the catalog, add it at the end of its list here. Never change a part's symbol.
import ../catalog/finishing { FrameSize, Paint }
import ../catalog/parts { Slot }
import ./build { Build }
import ./code
import ./fit { Rule }
import ./starters { Starter }

// For each of a code's first fourteen places, what each symbol stands for there.
const issued: List<List<Text>> = [
  [
    "2 Swift Carbon Racer", "3 Linnet Steel Classic", "4 Plover Gravel", "5 Albatross Tourer",
    "6 Dove Step-Through", "7 Shrike Hardtail", "8 Ptarmigan Fat Bike", "9 Wren Mini Velo",
  ],
  [
    "2 Quill Aero Carbon", "3 Anvil Lugged Steel", "4 Quill Gravel Carbon", "5 Thermal Gravel 30",
    "6 Anvil Touring Disc", "7 Anvil Town", "8 Thermal Town 40", "9 Quill Rigid Trail",
    "A Thermal Air 120", "B Thermal Air 140", "C Quill Snowshoe", "D Thermal Blizzard 100",
    "E Anvil Twenty",
  ],
  [
    "2 Halo Polished 32", "3 Halo Sprint 38", "4 Halo Expedition 36", "5 Orbit All-Road",
    "6 Orbit Carbon 35", "7 Orbit Carbon 60", "8 Orbit Byway 650B", "9 Boulder Trail 29",
    "A Boulder Play 27.5", "B Boulder Drift 80", "C Halo Twenty",
  ],
  [
    "2 Whippet 25", "3 Whippet Cotton 28", "4 Lurcher 32", "5 Spaniel 38", "6 Terrier 40",
    "7 Terrier 50", "8 Basset 47", "9 Pointer 29 × 2.25", "A Mastiff 29 × 2.5",
    "B Mastiff 27.5 × 2.6", "C Husky 26 × 4.0", "D Husky 26 × 4.8", "E Corgi 35", "F Corgi 50",
  ],
  [
    "2 Anchor Dual Pivot",
    "3 Anchor V",
    "4 Anchor Cable Disc",
    "5 Limpet Hydro 160",
    "6 Limpet Four-Piston 200",
  ],
  [
    "2 Meridian Race 53/39", "3 Meridian Compact 50/34", "4 Meridian Adventure 46/30",
    "5 Packhorse Triple 48/36/26", "6 Meridian Solo 40", "7 Meridian Solo 52", "8 Scree Solo 32",
    "9 Scree Double 36/26", "A Scree Wide 28",
  ],
  [
    "2 Packhorse 12–25", "3 Packhorse 11–34", "4 Meridian 11–28", "5 Meridian 11–34",
    "6 Scree 11–42", "7 Zenith 10–30", "8 Zenith 11–36", "9 Zenith 10–44", "A Scree 11–50",
    "B Scree 10–52",
  ],
  [
    "2 Packhorse 9 Short", "3 Packhorse 9 Long", "4 Meridian 11 Short", "5 Meridian 11 Medium",
    "6 Scree 11 Long", "7 Zenith 12 Short", "8 Zenith 12 Medium", "9 Scree 12 Long",
  ],
  [
    "2 Packhorse Drop 3×9", "3 Meridian Drop 2×11", "4 Meridian Drop Hydro 2×11",
    "5 Zenith Drop 2×12", "6 Zenith Drop Hydro 2×12", "7 Packhorse Trigger 3×9",
    "8 Meridian Trigger 2×11", "9 Scree Trigger Hydro 2×11", "A Scree Trigger Hydro 1×12",
  ],
  [
    "2 Tiller Deep Drop",
    "3 Tiller Shallow Flare",
    "4 Tiller Flat",
    "5 Tiller Riser",
    "6 Tiller Promenade",
  ],
  ["2 Perch Blade", "3 Perch All-Day", "4 Perch Leather", "5 Perch Armchair"],
  [
    "2 No extras", "3 Drizzle Fenders", "4 Mule Rack and Panniers", "5 Mule Grand Tour Kit",
    "6 Market Day Kit", "7 Bivouac Bags",
  ],
  ["2 Small", "3 Medium", "4 Large"],
  [
    "2 Tomato", "3 Marigold", "4 Moss", "5 Seafoam", "6 Lagoon", "7 Cobalt", "8 Plum", "9 Blossom",
    "A Slate",
  ],
]

fn symbols_of(build: Build) -> Text { code.encode(build).replace("-", "") }

fn entry(build: Build, place: Int, title: Str) -> Text {
  "{symbols_of(build)[place..place + 1]} {title}"
}

test "every part keeps its place and its symbol in a code" {
  slot = each(Slot.all)
  (bike, place) = (Starter.gravel.bike, Int(slot))
  expect slot.parts().map(part => entry(bike.with_part(part), place, part.title())) == issued[place]
}

test "every size and paint keeps its place and its symbol in a code" {
  bike = Starter.gravel.bike
  expect FrameSize.all.map(size => entry(Build { ..bike, size }, 12, size.title)) == issued[12]
  expect Paint.all.map(paint => entry(Build { ..bike, paint }, 13, paint.title)) == issued[13]
}

// These use the whole alphabet, so a change to it would have old codes refused as mistyped.
test "the last two symbols are worked out as they always were" (build: Build) {
  alphabet = "23456789ABCDEFGHJKMNPQRSTUVWXYZ"
  digits = symbols_of(build).bytes.filter_map(symbol => alphabet.find(symbol))
  var plain = 0, weighted = 0
  for place in 0..14 {
    plain += digits[place]
    weighted += (14 - place) * digits[place]
  }

  expect digits[14..] == [plain % 31, weighted % 31]
}

// How many parts each slot had when the tally below was taken. Parts added since are left out.
const tallied_rows = [8, 13, 11, 14, 5, 9, 10, 8, 9, 5, 4, 6]

data Tally { bikes: Int = 0, fingerprint: Int = 0, fitting: Int = 0 }

// These had codes before the first release, and the owner gave them up as too low to pedal.
fn is_withdrawn(build: Build) -> Bool {
  build.frame == :plover and build.fork == :aero and build.tires is :race_25 | :road_28
}

// A code or a save only opens if its parts fit. So if a change to a rule or to a part's figures
// fails this, see that no bicycle has dropped out before you record the new tally.
test "the bicycles that had a code all still fit, but for those that were withdrawn" {
  set_time_limit(180s)
  var tally = Tally {}
  tally.add_bikes(Starter.gravel.bike, 0, 0)
  expect tally == Tally { bikes: 419_052, fingerprint: 965_779_533, fitting: 403_728 }
}

// Adds each compatible or withdrawn bicycle that has `start`'s parts in the slots before `place`.
// `number` tells those parts from any others.
fn Tally.add_bikes(edit self, start: Build, place: Int, number: Int) {
  slot = Slot.all.get(place) else {
    fits = fit.is_compatible(start)
    expect fits != is_withdrawn(start)
    @fitting += Int(fits)
    @bikes += 1
    @fingerprint = (@fingerprint * 31 + number) % 1_000_000_007
    return
  }

  settled = Rule.all.filter(rule => rule.slots.max_by(it => Int(it)) == slot)
  for row, part in slot.parts()[..tallied_rows[place]] {
    build = start.with_part(part)
    if settled.all(
      rule => rule.holds(build) or (rule == :pedal_clearance and is_withdrawn(build))
    ) {
      @add_bikes(build, place + 1, number * 32 + row)
    }
  }
}
