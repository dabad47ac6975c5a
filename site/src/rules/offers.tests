import ../catalog/parts { Part }
import ../catalog/standards { Usd }
import ./gears
import ./needs { Budget, Hills }
import ./starters { Starter }
import ./swaps { Swap }

fn offered(starter: Starter, part: Part, locked: [Slot] = []) -> List<(Merit, Text)> {
  offers_for(starter.bike.with_part(part), locked + [part.slot()])
    .map(offer => (offer.merit, offer.chain.swaps.map(swap => swap.part.title()).join(", ")))
}

test "too much slack is mended by a longer derailleur, or by smaller steps between the rings" {
  expect offered(:classic, :cassette(:eleven_34))
    == [(:closest, "Meridian 11 Medium"), (:cheapest, "Meridian Solo 40")]
}

test "a lock sends the offers another way" {
  expect offered(:classic, :cassette(:eleven_34), [:derailleur])
    == [(:closest, "Meridian Solo 52"), (:cheapest, "Meridian Solo 40")]
  expect offered(:classic, :cassette(:eleven_34), [:derailleur, :crankset]) == []
}

test "a longer way is offered if it keeps a part" {
  expect offered(:classic, :extras(:fenders))
    == [(:closest, "Whippet 25"), (:keeps(:tires), "Dove Step-Through, Thermal Town 40, Anchor V")]
}

test "no two offers are the same, and none has a needless swap" (starter: Starter, part: Part) {
  set_time_limit(120s)
  start = starter.bike.with_part(part)
  offers = offers_for(start, [part.slot()])
  expect 1 <= offers.size <= 3
  for offer in offers {
    Chain { swaps, outcome } = offer.chain
    expect offers.count(other => other.chain.outcome == outcome) == 1
    expect swaps.all(swap => not is_compatible(outcome.with_part(start.part(swap.part.slot()))))
    if offer.merit is :keeps(slot) { expect outcome.part(slot) == start.part(slot) }
  }
}

test "each swap's reason is broken when its turn comes" (starter: Starter, part: Part) {
  set_time_limit(120s)
  for offer in offers_for(starter.bike.with_part(part), [part.slot()]) {
    var so_far = starter.bike.with_part(part)
    for swap in offer.chain.swaps {
      expect swap.reason is :clash(rule)
        and not rule.holds(so_far)
        and rule.slots.has(swap.part.slot())
      so_far = so_far.with_part(swap.part)
    }
  }
}

test "a swap for a need is followed by those that it calls for" {
  wanted = Needs { budget: 2600.00, hills: :steep }
  expect offer_for_needs(Starter.gravel.bike, [], wanted)?.chain.swaps == [
    Swap { part: :crankset(:triple), reason: :miss(:hills) },
    Swap { part: :derailleur(:nine_long), reason: :clash(:chain_slack) },
    Swap { part: :cassette(:nine_34), reason: :clash(:derailleur_speeds) },
    Swap { part: :levers(:drop_nine), reason: :clash(:lever_speeds) },
    Swap { part: :brakes(:cable_disc), reason: :clash(:brake_pull) },
  ]
}

test "each swap toward the needs mends a clash, or serves a need that's missed at its turn" (
  starter: Starter,
  chosen: Part?,
  hills: Hills,
  tens_of_dollars: u8,
) {
  set_time_limit(120s)
  wanted = Needs { budget: Budget.of(Usd.units(130_000 + 1000 * Int(tens_of_dollars))), hills }
  part = chosen else starter.bike.part(:saddle)
  var so_far = starter.bike.with_part(part)
  Chain { swaps, outcome } = (offer_for_needs(so_far, [part.slot()], wanted) else return).chain
  for swap in swaps {
    (slot, next) = (swap.part.slot(), so_far.with_part(swap.part))
    expect swap.reason.is_in(so_far, wanted)
    match swap.reason {
      // If it doesn't mend the clash alone, the other swaps don't mend it without this one.
      :clash(rule) =>
        expect rule.holds(next) or not rule.holds(outcome.with_part(so_far.part(slot)))
      :miss(:hills) => expect gears.lowest_meters(next) < gears.lowest_meters(so_far)
      :miss(:budget) => expect swap.part.price() < so_far.part(slot).price()
    }

    so_far = next
  }

  expect so_far == outcome
}
