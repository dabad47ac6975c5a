import ../catalog/chassis { Tires }
import ../catalog/drivetrain { Cassette, Crankset }
import ./starters { Starter }
import ./wording

test "a budget may have a $, thousands commas and two-digit cents" {
  (typed, cents) = each(
    ("2600", 260_000),
    ("2,600", 260_000),
    ("$2600", 260_000),
    ("2911.10", 291_110),
    ("$2,911.09", 291_109),
    (" 950\u{a0}", 95_000),
    ("1", 100),
    ("$99,999.99", 9_999_999),
  )

  expect read_budget(typed)?.units == cents
}

test "a blank is no budget" { expect read_budget(each("", "  ")) is none }

test "anything else is refused" {
  sums = "0|-5|0.99|100000|100,000.00|9223372036854775807|99999999999999999999"
  commas = "26,00|,600|2,600,|2,,600|2,6000|0,500"
  cents = "2600.5|2600.|.50|2600.500|2600.-5|2600.+5|26.e1|2600.0_|1.00.00"
  others = "lots|$|$$5|$ 5|5$|+5|2 600|2_600|1e3|２６００"
  all = "{sums}|{commas}|{cents}|{others}"
  for typed in all.split('|') { expect read_budget(typed) fails NotABudget {} }
}

test "a budget reads back from the way that it's shown" (budget: Budget) {
  expect read_budget(wording.dollars(budget)) == budget
}

test "a budget is met to the cent" {
  expect Needs { budget: 2911.10 }.missed_by(Starter.gravel.bike) == []
  expect Needs { budget: 2911.09 }.missed_by(Starter.gravel.bike) == [:budget]
}

// By hand, each is ring / cog × π × the wheel's diameter. They're the closest to each limit.
test "the hills are judged by the lowest gear, before it's rounded" {
  (hills, crankset, cassette, tires, is_met) = each<(Hills, Crankset, Cassette, Tires, Bool)>(
    (:steep, :single_40, :twelve_50, :trail_66, true),  // 1.7995
    (:steep, :triple, :nine_34, :trail_64, false),      // 1.8018
    (:hilly, :trail, :twelve_30, :road_32, true),       // 2.2988
    (:hilly, :compact, :nine_34, :race_57, false),      // 2.3122
    (:rolling, :compact, :eleven_28, :fat_100, true),   // 2.8992
    (:rolling, :trail, :nine_25, :gravel_50, false),    // 2.9033
    (:any, :single_52, :nine_25, :fat_120, true),
  )

  build = Build { ..Starter.gravel.bike, crankset, cassette, tires }
  expect Needs { hills }.are_met_by(build) == is_met
}

// This is in whole millimeters from the catalog's figures, so it can't share a slip in gears.stet.
test "for all sprockets and tires, the hills are met just if some gear is low enough" {
  (hills, limit) = each<(Hills, Int)>((:rolling, 2900), (:hilly, 2300), (:steep, 1800))
  for crankset in Crankset.all {
    for cassette in Cassette.all {
      for tires in Tires.all {
        around = 2 * 3_141_593 * (tires.rim.radius + tires.width)
        has_low_gear = crankset.rings.any(
          ring => cassette.cogs.any(cog => ring * around <= limit * cog * 1_000_000)
        )
        build = Build { ..Starter.gravel.bike, crankset, cassette, tires }
        expect Needs { hills }.are_met_by(build) == has_low_gear
      }
    }
  }
}
