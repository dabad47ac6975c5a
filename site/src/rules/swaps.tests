import ./starters { Starter }

test "a build that fits needs no swaps" (starter: Starter) {
  expect shortest_chains(starter.bike, []) == [Chain { swaps: [], outcome: starter.bike }]
}

test "each swap in a chain answers the one before it" {
  start = Starter.classic.bike.with_part(:crankset(:triple))
  swaps = shortest_chains(start, [:crankset])[0].swaps
  expect swaps == [
    Swap { part: :levers(:drop_nine), reason: Guess { clash: :lever_rings } },
    Swap { part: :derailleur(:nine_long), reason: Guess { clash: :lever_speeds } },
    Swap { part: :cassette(:nine_25), reason: Guess { clash: :derailleur_speeds } },
  ]
}

test "there's no chain if the clashing parts are all held" {
  start = Starter.racer.bike.with_part(:tires(:gravel_40))
  expect shortest_chains(start, [:tires, :frame]) == []
}

test "every part in the catalog can be admitted to every starter" {
  set_time_limit(120s)
  starter = each(Starter.all)
  for part in Slot.all.flat_map(slot => slot.parts()) {
    expect not shortest_chains(starter.bike.with_part(part), [part.slot()]).is_empty()
  }
}

// The rest is a slow model, which shares none of the search's code, and so none of its slips.
// This gives every build that differs from `start` only in the free slots.
fn all_variations(start: Build, free: [Slot]) -> List<Build> {
  slot = free.first() else return [start]
  slot.parts().flat_map(part => all_variations(start.with_part(part), free[1..]))
}

fn count_changes(one: Build, other: Build) -> Int {
  Slot.all.count(slot => one.part(slot) != other.part(slot))
}

// The free slots are neighbors, since those are the ones that can mend each other.
test "the search agrees with trying every combination" (starter: Starter, part: Part, offset: u8) {
  set_time_limit(120s)
  first = Int(part.slot()) - Int(offset) % 4
  free = Slot.all.filter(slot => slot != part.slot() and first <= Int(slot) < first + 4)
  start = starter.bike.with_part(part)

  mended = all_variations(start, free).filter(is_compatible)
  fewest = mended.map(it => count_changes(start, it)).min()
  expected = mended.filter(it => count_changes(start, it) == fewest)

  found = shortest_chains(start, Slot.all.filter(slot => not free.has(slot)))
  expect found.size == expected.size
  expect expected.all(it => found.any(chain => chain.outcome == it))
  expect found.all(chain => chain.swaps.size == fewest)
}
