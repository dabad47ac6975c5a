import ../catalog/parts { Part }
import ./starters { Starter }

fn offered(starter: Starter, part: Part, locked: [Slot] = []) -> List<(Merit, Text)> {
  offers_for(starter.bike.with_part(part), locked + [part.slot()])
    .map(offer => (offer.merit, offer.chain.swaps.map(swap => swap.part.title()).join(", ")))
}

test "too much slack is mended by a longer derailleur, or by smaller steps between the rings" {
  expect offered(:classic, :cassette(:eleven_34))
    == [(:closest, "Meridian 11 Medium"), (:cheapest, "Meridian Solo 40")]
}

test "a lock sends the offers another way" {
  expect offered(:classic, :cassette(:eleven_34), [:derailleur])
    == [(:closest, "Meridian Solo 52"), (:cheapest, "Meridian Solo 40")]
  expect offered(:classic, :cassette(:eleven_34), [:derailleur, :crankset]) == []
}

test "a longer way is offered if it keeps a part" {
  expect offered(:classic, :extras(:fenders))
    == [(:closest, "Whippet 25"), (:keeps(:tires), "Dove Step-Through, Thermal Town 40, Anchor V")]
}

test "no two offers are the same, and none has a needless swap" (starter: Starter, part: Part) {
  set_time_limit(120s)
  start = starter.bike.with_part(part)
  offers = offers_for(start, [part.slot()])
  expect 1 <= offers.size <= 3
  for offer in offers {
    Chain { swaps, outcome } = offer.chain
    expect offers.count(other => other.chain.outcome == outcome) == 1
    expect swaps.all(swap => not is_compatible(outcome.with_part(start.part(swap.part.slot()))))
    if offer.merit is :keeps(slot) { expect outcome.part(slot) == start.part(slot) }
  }
}

test "each swap's reason is broken when its turn comes" (starter: Starter, part: Part) {
  set_time_limit(120s)
  for offer in offers_for(starter.bike.with_part(part), [part.slot()]) {
    var so_far = starter.bike.with_part(part)
    for swap in offer.chain.swaps {
      expect not swap.reason.holds(so_far) and swap.reason.slots.has(swap.part.slot())
      so_far = so_far.with_part(swap.part)
    }
  }
}
