import ./fit
import ./starters { Starter }

test "46 × 23 on a 702 mm wheel" {
  (bike, gear) = (Starter.gravel.bike, Gear { ring: 46, cog: 23 })
  expect gear.meters_per_turn(bike).to_fixed(3) == "4.411"
  expect gear.speed(bike, 90, :kmh).to_fixed(2) == "23.82"
  expect gear.speed(bike, 90, :mph).to_fixed(2) == "14.80"
  expect gear.slack(bike) == 11
}

test "the chart runs from the lowest gear to the highest" (build: Build) {
  expect lowest(build).position(build) == 0.0
  expect highest(build).position(build) == 1.0
}

test "the slackest gear has the slack that the derailleur is judged by" (build: Build) {
  expect slackest(build).slack(build) == fit.slack(build)
}

expect Gear { ring: 50, cog: 12 }.nearest_on(Starter.trail.bike) == Gear { ring: 32, cog: 12 }
expect Gear { ring: 32, cog: 52 }.nearest_on(Starter.tourer.bike) == Gear { ring: 36, cog: 34 }
