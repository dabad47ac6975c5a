import ../catalog/parts { Part }
import ./starters { Starter }

fn broken_by(starter: Starter, parts: [Part]) -> List<Rule> {
  var changed: Build = starter.bike
  for part in parts { changed = changed.with_part(part) }
  broken_rules(changed)
}

test "each axle has to match" {
  expect broken_by(:gravel, [:fork(:touring)]) == [:front_axle]
  expect broken_by(:gravel, [:frame(:albatross)]) == [:rear_axle]
  expect broken_by(:gravel, [:wheels(:expedition)]) == [:rear_axle, :front_axle]
}

test "a tire may fill the frame exactly, until fenders need room too" {
  expect broken_by(:gravel, [:tires(:gravel_50)]) == []
  expect broken_by(:gravel, [:extras(:fenders)]) == []
  expect broken_by(:gravel, [:tires(:gravel_50), :extras(:fenders)])
    == [:frame_clearance, :fork_clearance]
  expect broken_by(:trail, [:fork(:trail_120)]) == [:fork_clearance]
}

test "a tire that's narrow enough can still be too tall" {
  expect spare_in_frame(Build { ..Starter.tourer.bike, frame: :wren, extras: :bare }) == 260 - 351
}

test "a tire has to suit its rim" {
  expect broken_by(:gravel, [:tires(:plush_47)]) == [:tire_diameter]
  expect broken_by(:gravel, [:tires(:race_25)]) == [:tire_width]
  expect broken_by(:gravel, [:tires(:road_28)]) == []
  expect broken_by(:gravel, [:wheels(:carbon_60)]) == [:tire_width, :freehub]
}

test "the derailleur may be filled exactly, and no more" {
  expect slack(Starter.classic.bike) == 33
  expect broken_by(:classic, [:cassette(:eleven_34)]) == [:chain_slack]
  expect broken_by(:classic, [:cassette(:eleven_34), :crankset(:single_40)]) == []
}

test "the gears have to work together" {
  expect broken_by(:gravel, [:crankset(:single_40), :cassette(:eleven_42)]) == [:largest_cog]
  expect broken_by(:gravel, [:derailleur(:nine_long)]) == [:derailleur_speeds, :lever_speeds]
  expect broken_by(:gravel, [:crankset(:triple), :derailleur(:eleven_long)]) == [:lever_rings]
  expect broken_by(:gravel, [:crankset(:trail)]) == [:spindle]
}

test "brakes need their mounts, wheels and levers" {
  expect broken_by(:tourer, [:brakes(:caliper)]) == [:frame_brake, :fork_brake, :wheel_brake]
  expect broken_by(:classic, [:brakes(:v_brake)]) == [:frame_brake, :fork_brake]
  expect broken_by(:gravel, [:brakes(:cable_disc)]) == [:brake_pull]
}

test "a fork may be 25 mm from the frame's length, either way" {
  expect broken_by(:gravel, [:fork(:gravel_air)]) == []
  expect broken_by(:trail, [:fork(:rigid_trail)]) == []
  expect broken_by(:mini, [:fork(:touring)]) == [:fork_length]
  expect broken_by(:town, [:fork(:lugged)]).has(:fork_length)
}

test "small wheels can't drop the pedals to the road" {
  expect broken_by(:tourer, [:wheels(:mini), :tires(:mini_35)])
    == [:pedal_clearance, :derailleur_clearance]
}

// The Plover is built for 395 mm, and the Albatross for 400.
test "a short fork lowers the cranks by a third, rounded up, and a long one earns nothing" {
  plover = Build { ..Starter.gravel.bike, tires: :road_28 }
  expect bracket_height(plover) == 267
  expect bracket_height(Build { ..plover, fork: :gravel_air }) == 267
  expect bracket_height(Build { ..plover, fork: :aero }) == 258
  expect bracket_height(Build { ..plover, fork: :aero, tires: :road_32 }) == 262
  expect bracket_height(Build { ..plover, frame: :albatross }) == 263 - 2
  expect bracket_height(Build { ..plover, frame: :albatross, fork: :aero }) == 263 - 10
}

test "the cranks may stand at exactly 260 mm" {
  albatross = Build { ..Starter.tourer.bike, tires: :race_25 }
  expect bracket_height(albatross) == 260 and Rule.pedal_clearance.holds(albatross)
}

test "small wheels can't drag the derailleur along the road" {
  expect broken_by(:mini, [:cassette(:eleven_34), :derailleur(:eleven_medium)]) == []
  expect broken_by(:mini, [:cassette(:eleven_34), :derailleur(:eleven_long)])
    == [:derailleur_clearance]
}

test "handlebars and extras need somewhere to go" {
  expect broken_by(:gravel, [:handlebar(:flat)]) == [:lever_clamp]
  expect broken_by(:gravel, [:extras(:market)]) == [:basket_room]
  expect broken_by(:racer, [:extras(:panniers)]) == [:frame_eyelets]
  expect broken_by(:racer, [:extras(:bikepacking)]) == []
  expect broken_by(:gravel, [:fork(:gravel_air), :extras(:fenders)]) == [:fork_eyelets]
}

test "a rule looks only at the slots that it lists" (build: Build, part: Part) {
  for rule in Rule.all {
    if rule.slots.has(part.slot()) { continue }
    expect rule.holds(build.with_part(part)) == rule.holds(build)
  }
}
