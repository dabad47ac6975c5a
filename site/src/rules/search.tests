import random
import ./fit { Rule }
import ./needs { Budget }
import ./starters { Starter }

fn nearest_code(starter: Starter, wanted: Needs, held: [Slot] = []) -> Text? {
  code.encode(try nearest(starter.bike, held, wanted))
}

test "the frame is kept for as long as the budget allows, and then the wheels' size and the bar" {
  expect nearest_code(:gravel, Needs { budget: 2272.38 }) == "4455-4622-7452-362P"
  expect nearest_code(:gravel, Needs { budget: 2272.37 }) == "6826-3455-3332-362T"
  expect nearest_code(:racer, Needs { budget: 4800.00 }) == "2253-5288-6222-32T9"
  expect nearest_code(:racer, Needs { budget: 4000.00 }, [:frame]) == "2254-5256-4222-32MZ"
}

// 6725-3533-7642-365R has as many swaps, the same sum of differences and the same total.
test "a full tie goes to the lower code" {
  start = code.decode("9ECE-6344-4347-365D")
  found = nearest(start, [], Needs { budget: 1432.46, hills: :hilly })
  expect found == code.decode("6725-3333-7532-36ZV")
}

test "the least total counts the locks and the hills" {
  bike = Starter.racer.bike
  expect least_total(bike, [:frame], :any) == 3102.86
  expect least_total(bike, [:frame, :wheels], :any) == 4538.87
  expect least_total(bike, [], :steep) == 1327.88
  expect least_total(bike, [:crankset, :cassette], :hilly) is none
}

// The rest is a slow model, which has every compatible bicycle and looks through them all. It
// works out the lowest gear and the preferences itself, so that it can't share the search's slips.
data Listed { build: Build, cents: Int, lowest: F64 }

fn list_bikes(edit listed: List<Listed>, start: Build, place: Int) {
  slot = Slot.all.get(place) else {
    turns = F64(start.crankset.rings[0]) / F64(start.cassette.largest())
    lowest = turns * 3.14159265358979 * F64(2 * start.tires.radius()) / 1000.0
    listed.push(Listed { build: start, cents: sheet.total(start).units, lowest })
    return
  }

  settled = Rule.all.filter(rule => rule.slots.max_by(it => Int(it)) == slot)
  for part in slot.parts() {
    build = start.with_part(part)
    if settled.all(rule => rule.holds(build)) { list_bikes(edit listed, build, place + 1) }
  }
}

// The six preferences that README.md gives for Meet my needs, in its order.
fn preference(it: Listed, start: Build) -> List<Int> {
  swapped = Slot.all.filter(slot => it.build.part(slot) != start.part(slot))
  [
    if it.build.frame == start.frame { 0 } else { 1 },
    if it.build.tires.rim.radius == start.wheels.rim.radius { 0 } else { 1 },
    if it.build.levers.clamp == start.handlebar.clamp { 0 } else { 1 },
    swapped.size,
    swapped.sum(slot => (it.build.part(slot).price() - start.part(slot).price()).abs().units),
    it.cents,
  ]
}

test "the search agrees with looking through every bicycle" {
  set_time_limit(300s)
  var every_bike = List<Listed>()
  list_bikes(edit every_bike, Starter.gravel.bike, 0)

  var rng = random.new(14), offers = 0, refusals = 0
  for _ in 0..400 {
    var start = every_bike[rng.below(every_bike.size)].build
    var held = Slot.all.filter(_ => rng.below(7) == 0)

    // As in a clash, a part may be forced on.
    if rng.below(3) == 0 {
      parts = Slot.all[rng.below(10)].parts()
      start = start.with_part(parts[rng.below(parts.size)])
      held.push(parts[0].slot())
    }

    (hills, limit) = [
      (Hills.any, 99.0),
      (Hills.rolling, 2.9),
      (Hills.hilly, 2.3),
      (Hills.steep, 1.8),
    ][rng.below(4)]
    climbers = every_bike.filter(it => it.lowest <= limit and it.build.agrees_with(start, held))
    least = climbers.map(it => it.cents).min()
    expect least_total(start, held, hills)?.units == least

    cents = (least else 300_000) + [-1, 0, rng.below(30_000), rng.below(150_000)][rng.below(4)]
    affordable = climbers.filter(it => it.cents <= cents)
    best = affordable.map(it => preference(it, start)).min()
    tied = affordable.filter(it => it.cents == best?.last() and preference(it, start) == best)
    expected = tied.map(it => it.build).min_by(code.encode)
    expect nearest(start, held, Needs { budget: Budget.of(Usd.units(cents)), hills }) == expected
    if expected is none { refusals += 1 } else { offers += 1 }
  }

  expect offers > 150 and refusals > 50
}
