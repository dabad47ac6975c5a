import ../catalog/parts { Part }
import ./starters { Starter }
import ./swaps { Swap }

fn offered(starter: Starter, part: Part, locked: [Slot] = []) -> List<(Merit, Text)> {
  offers_for(starter.bike.with_part(part), locked + [part.slot()])
    .map(offer => (offer.merit, offer.chain.swaps.map(swap => swap.part.title()).join(", ")))
}

test "too much slack is mended by a longer derailleur, or by smaller steps between the rings" {
  expect offered(:classic, :cassette(:eleven_34))
    == [(:closest, "Meridian 11 Medium"), (:cheapest, "Meridian Solo 40")]
}

test "a lock sends the offers another way" {
  expect offered(:classic, :cassette(:eleven_34), [:derailleur])
    == [(:closest, "Meridian Solo 52"), (:cheapest, "Meridian Solo 40")]
  expect offered(:classic, :cassette(:eleven_34), [:derailleur, :crankset]) == []
}

test "a longer way is offered if it keeps a part" {
  expect offered(:classic, :extras(:fenders))
    == [(:closest, "Whippet 25"), (:keeps(:tires), "Dove Step-Through, Thermal Town 40, Anchor V")]
}

test "no two offers are the same, and none has a needless swap" (starter: Starter, part: Part) {
  set_time_limit(120s)
  start = starter.bike.with_part(part)
  offers = offers_for(start, [part.slot()])
  expect 1 <= offers.size <= 3
  for offer in offers {
    Chain { swaps, outcome } = offer.chain
    expect offers.count(other => other.chain.outcome == outcome) == 1
    expect swaps.all(swap => not is_compatible(outcome.with_part(start.part(swap.part.slot()))))
    if offer.merit is :keeps(slot) { expect outcome.part(slot) == start.part(slot) }
  }
}

test "a swap for a need is followed by those that it calls for" {
  wanted = Needs { budget: 2600.00, hills: :steep }
  expect offer_for_needs(Starter.gravel.bike, [], wanted)?.chain.swaps == [
    Swap { part: :crankset(:triple), reason: :miss(:hills) },
    Swap { part: :derailleur(:nine_long), reason: :clash(:chain_slack) },
    Swap { part: :cassette(:nine_34), reason: :clash(:derailleur_speeds) },
    Swap { part: :levers(:drop_nine), reason: :clash(:lever_speeds) },
    Swap { part: :brakes(:cable_disc), reason: :clash(:brake_pull) },
  ]
}
