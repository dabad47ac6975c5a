import ../catalog/parts { Slot }
import ./starters { Starter }

expect dollars(0.00) == "$0.00"
expect dollars(1649.05) == "$1,649.05"
expect price_change(-0.50) == "\u{2212}$0.50"
expect price_change(15.95) == "+$15.95"
expect listed(["frame"]) == "frame"
expect listed(["frame", "fork", "wheels"]) == "frame, fork and wheels"

fn clashes(starter: Starter, part: Part) -> List<Text> {
  forced = starter.bike.with_part(part)
  fit.broken_rules(forced).map(rule => clash(rule, forced))
}

test "a clash gives the figures on both sides" {
  expect clashes(:classic, :cassette(:twelve_44)) == [
    "The cassette needs a micro freehub, and the wheels have a standard one.",
    "The cassette has 12 cogs, and the derailleur shifts 11.",
    "The largest cog has 44 teeth, and the derailleur reaches 34.",
    "The gears leave 50 teeth of slack chain, and the derailleur takes up 33.",
  ]
  expect clashes(:gravel, :wheels(:expedition)) == [
    "The rear wheel has a 10×135 quick-release, and the frame takes a 12×142 thru-axle.",
    "The front wheel has a 9×100 quick-release, and the fork takes a 12×100 thru-axle.",
  ]
}

test "a tire that rubs is said to be too wide or too tall, with its fenders" {
  expect clashes(:classic, :extras(:fenders)) == [
    "The tires and fenders need 38 mm of width, and the frame clears 36 mm.",
    "The tires and fenders need 38 mm of width, and the fork clears 36 mm.",
  ]
  expect clashes(:mini, :tires(:road_32)) == [
    "The tires are 700C, and the rims are 20-inch.",
    "The tires stand 83 mm too tall for the frame.",
    "The tires stand 77 mm too tall for the fork.",
  ]
}

test "low cranks aren't blamed on a fork that's long enough" {
  low = Build { ..Starter.gravel.bike, fork: each(:gravel, :gravel_air), tires: :mini_50 }
  expect clash(:pedal_clearance, low)
    == "These tires hold the cranks 181 mm up, and the pedals need 260 mm to clear the road."
}

test "a clash of brakes, levers or mounts says which part has what" {
  expect clashes(:tourer, :brakes(:caliper)) == [
    "These are caliper brakes, and the frame takes disc brakes.",
    "These are caliper brakes, and the fork takes disc brakes.",
    "The brakes grip the rim, and the wheels are made for discs.",
  ]
  expect clashes(:tourer, :wheels(:polished)) == ["The wheels have nowhere to bolt a brake disc."]
  expect clashes(:tourer, :levers(:flat_eleven_hydro)) == [
    "The brakes are cable-pull, and the levers are hydraulic.",
    "The levers are 11-speed, and the derailleur is 9-speed.",
    "The crankset has 3 rings, and the levers work only 2.",
    "The levers fit a flat bar, and this is a drop bar.",
  ]
  expect clashes(:racer, :extras(:market))[2..] == [
    "The frame has no eyelets for fenders or a rack.",
    "The fork has no eyelets for a fender.",
    "A drop bar leaves no room for the basket.",
  ]
}

test "a code whose parts clash is refused with every reason" {
  expect code_problem(:parts_clash(Starter.racer.bike.with_part(:extras(:market))))
    .ends_with("The fork has no eyelets for a fender. A drop bar leaves no room for the basket.")
}

// By hand, 30 / 34 × π × 0.702 is 1.946, and 46 / 11 × π × 0.702 is 9.223.
test "a gear is given only if it changes, and to enough places to show that" {
  bike = Starter.gravel.bike
  expect gear_changes(bike, bike.with_part(:saddle(:race))) == []
  expect gear_changes(bike, bike.with_part(:cassette(:eleven_28)))
    == ["Lowest gear: 1.95 m → 2.36 m"]
  expect gear_changes(bike, bike.with_part(:cassette(:twelve_30)).with_part(:crankset(:compact)))
    == ["Lowest gear: 1.95 m → 2.50 m", "Highest gear: 9.22 m → 11.03 m"]

  // 26 / 34 × π × 0.750 is 1.8018, and 32 / 42 × π × 0.750 is 1.7952.
  low = Build { ..Starter.trail.bike, crankset: :trail_double, cassette: :eleven_34 }
  lower = Starter.trail.bike.with_part(:cassette(:eleven_42))
  expect gear_changes(low, lower)[0] == "Lowest gear: 1.802 m → 1.795 m"
}

test "a gear that misses the hills by a hair isn't shown as equal to their limit" {
  build = Build { ..Starter.trail.bike, crankset: :trail_double, cassette: :eleven_34 }
  expect standing(:hills, Needs { hills: :steep }, build)
    == "The lowest gear goes 1.802 m a turn, against 1.80 m at most."
}

expect words_with_units("tires to 36 mm · 1,890 g") == ["tires", "to", "36 mm", "·", "1,890 g"]

expect words_with_units("for 530 ± 25 mm.") == ["for", "530 ± 25 mm."]

expect words_with_units("has 9 cogs, cogs to 34 teeth.")
  == ["has", "9 cogs,", "cogs", "to", "34 teeth."]

test "keeping figures with their units leaves the text as it was" (text: Text, figure: u8) {
  sentence = "{text} {figure} mm {text}"
  expect words_with_units(sentence).join(" ") == sentence
}

// A unit that's new to the wording would show up in this list.
test "on a shelf or in a clash, a line can break after a figure only before these words" {
  bike = Starter.gravel.bike
  texts = Slot.all.flat_map(slot => slot.parts()).flat_map(part => {
    [features(part)] + Rule.all.map(rule => clash(rule, bike.with_part(part)))
  })

  var after = Set<Text>()
  for text in texts {
    words = words_with_units(text)
    for at in 1..words.size {
      if words[at - 1].bytes.last() is some('0'..='9') and not is_figure(words[at]) {
        after.add(words[at].replace(",", "").replace(".", ""))
      }
    }
  }

  expect after == Set.of([Text("quick-release"), "thru-axle", "to"])
}
