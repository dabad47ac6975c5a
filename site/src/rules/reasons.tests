// Each swap's reason is a clash or a need that this very swap helps to mend.
import random
import ../catalog/parts { Slot }
import ../catalog/standards { Usd }
import ./code
import ./needs { Budget, Hills }
import ./offers { offer_for_needs, offers_for }
import ./starters { Starter }
import ./wording

// How far `build` is from mending what the customer was told of `told`. It's for the clashes that
// two swaps can share the mending of. It's worked out afresh from the catalog, and not by
// `is_eased` or fit.stet, so that a slip in those can't pass its own test.
fn shortfall(rule: Rule, told: Build, build: Build) -> Int? {
  Build { frame, fork, tires, crankset, cassette, derailleur, .. } = build
  is_of_width = wording.clash(rule, told).contains("width")
  width = tires.width + (if build.extras.has_fenders { 10 } else { 0 })
  height = tires.rim.radius + width

  match rule {
    :frame_clearance => if is_of_width {
      width - frame.max_width
    } else {
      height - frame.max_radius
    }
    :fork_clearance => if is_of_width { width - fork.max_width } else { height - fork.max_radius }
    :pedal_clearance =>
      3 * (frame.bracket_drop - tires.radius()) + max(frame.fork_length - fork.length, 0)
    :chain_slack => crankset.largest()
      - crankset.smallest()
      + cassette.largest()
      - cassette.smallest()
      - derailleur.capacity
    :derailleur_clearance => 2 * cassette.largest() + derailleur.cage - tires.radius()
    else => none
  }
}

fn is_truly_for(swap: Swap<Fault>, before: Build, outcome: Build) -> Bool {
  (replaced, after) = (before.part(swap.part.slot()), before.with_part(swap.part))
  match swap.reason {
    :clash(rule) if rule.holds(after) => true

    // It's a step in the right direction, and the other swaps wouldn't get there without it.
    :clash(rule) => {
      (was, now) = (shortfall(rule, before, before), shortfall(rule, before, after))
      (now else return false) < (was else return false)
        and not rule.holds(outcome.with_part(replaced))
    }
    :miss(:hills) => gears.lowest_meters(after) < gears.lowest_meters(before)
    :miss(:budget) => swap.part.price() < replaced.price()
  }
}

// Every chain that's offered for `part`, with the one for the needs last.
fn chains_for(start: Build, held: [Slot], wanted: Needs) -> List<Chain<Fault>> {
  var offers = offers_for(start, held)
  if offer_for_needs(start, held, wanted) is some(offer) { offers.push(offer) }
  offers.map(offer => offer.chain)
}

fn false_reasons(chains: [Chain<Fault>], start: Build, wanted: Needs) -> List<Text> {
  var found = List<Text>()
  for chain in chains {
    var so_far = start
    for swap in chain.swaps {
      is_due = swap.reason.is_in(so_far, wanted) and swap.reason.slots().has(swap.part.slot())
      if not (is_due and is_truly_for(swap, so_far, chain.outcome)) {
        found.push("{swap.part.title()}: {wording.reason(swap, so_far)}")
      }

      so_far = so_far.with_part(swap.part)
    }

    expect so_far == chain.outcome
  }

  found
}

fn all_parts() -> List<Part> { Slot.all.flat_map(slot => slot.parts()) }

// The small-wheeled bicycles have the most clashes that take two swaps to mend.
test "for every part on these bicycles, each swap helps to mend its reason" {
  set_time_limit(120s)
  small = ["9ECF-4233-7537-3765", "9ECE-4632-7632-385E"].map(written => code.decode(written))
  bike = each(Starter.all.map(starter => starter.bike) + small)
  wanted = Needs { budget: 1500.00, hills: :hilly }
  found = all_parts().flat_map(part => {
    start = bike.with_part(part)
    false_reasons(chains_for(start, [part.slot()], wanted), start, wanted)
  })

  expect found == []
}

test "from bicycle to bicycle, with any locks and needs, each swap helps to mend its reason" {
  set_time_limit(120s)
  starter = each(Starter.all)
  var rng = random.new(Int(starter)), bike: Build = starter.bike
  parts = all_parts()
  for _ in 0..250 {
    part = parts[rng.below(parts.size)]
    start = bike.with_part(part)
    held = Slot.all.filter(slot => slot == part.slot() or rng.below(10) == 0)
    budget = Budget.of(Usd.units(130_000 + rng.below(300_000)))
    wanted = Needs { budget, hills: Hills.all[rng.below(Hills.all.size)] }
    chains = chains_for(start, held, wanted)
    expect false_reasons(chains, start, wanted) == []
    if not chains.is_empty() { bike = chains[rng.below(chains.size)].outcome }
  }
}

test "each swap in a clash's usual offers is for a clash that it helps to mend" (
  starter: Starter,
  part: Part,
) {
  set_time_limit(120s)
  start = starter.bike.with_part(part)
  chains = offers_for(start, [part.slot()]).map(offer => offer.chain)

  // With no needs set, a need can't be a true reason.
  expect false_reasons(chains, start, Needs {}) == []
}

test "each swap toward the needs helps to mend a clash, or a need that's missed at its turn" (
  starter: Starter,
  chosen: Part?,
  hills: Hills,
  tens_of_dollars: u8,
) {
  set_time_limit(120s)
  wanted = Needs { budget: Budget.of(Usd.units(130_000 + 1000 * Int(tens_of_dollars))), hills }
  part = chosen else starter.bike.part(:saddle)
  start = starter.bike.with_part(part)
  offer = offer_for_needs(start, [part.slot()], wanted) else return
  expect false_reasons([offer.chain], start, wanted) == []
}

// The Dove is needed for the tires' height, but it clears only 48 mm of width to the Wren's 54.
test "an offer for the needs doesn't answer a lack of width with a narrower frame" {
  start = code.decode("9ECF-4233-7537-3765").with_part(:extras(:fenders))
  wanted = Needs { budget: 1411.50 }
  chains = chains_for(start, [:extras], wanted)
  expect chains.last()?.outcome.frame == :dove and false_reasons(chains, start, wanted) == []
}
