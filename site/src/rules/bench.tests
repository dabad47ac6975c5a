import ./starters { Starter }

test "a change is refused if it clashes or replaces a locked part" {
  var bench = Bench(Starter.gravel.bike, locked: [:saddle])
  expect not bench.change_to(bench.bike.with_part(:tires(:fat_120)))
  expect not bench.change_to(bench.bike.with_part(:saddle(:leather)))
  expect bench.bike == Starter.gravel.bike

  bench.set_locked(:saddle, false)
  expect bench.change_to(bench.bike.with_part(:saddle(:leather)))
  expect bench.bike.saddle == :leather
}

test "only the locks that are in the way are blamed" {
  bench = Bench(Starter.classic.bike, locked: [:saddle, :derailleur, :frame, :crankset])
  expect bench.locks_against(:cassette(:eleven_34)) == [:derailleur]
  expect bench.locks_against(:tires(:fat_100)) == [:frame, :crankset]
  expect bench.locks_against(:saddle(:race)) == [:saddle]
  expect bench.locks_against(:tires(:race_25)) == []
}

test "a part is offered, or lifting the blamed locks lets it in" (
  starter: Starter,
  part: Part,
  locked: List<Slot>,
) {
  set_time_limit(120s)
  var bench = Bench(starter.bike, locked: locked)
  offered = bench.offers(part)
  expect bench.fewest_swaps(part) == offered.first()?.chain.swaps.size

  blamed = bench.locks_against(part)
  expect blamed.is_empty() != offered.is_empty()
  for slot in blamed { bench.set_locked(slot, false) }
  expect not bench.offers(part).is_empty()
  for slot in blamed {
    expect Bench(bench.bike, locked: bench.locked + [slot]).offers(part).is_empty()
  }
}
