// The search of the whole catalog for a bicycle that meets the needs. The words that its claims use
// are in search_spec.stet.
import ../catalog/parts { Part, Slot }
import ../catalog/standards { Usd }
import ./build { Build }
import ./code
import ./faults { faults_in }
import ./needs { Hills, Needs }
import ./search_spec { is_least, remoteness, would_do }
import ./sheet
import ./swaps_spec { distance }

// The build that's most like `start`, of those that would do and leave `held` alone.
pub fn nearest(start: Build, held: [Slot], wanted: Needs) -> Build? {
  claim if result is some(found) {
    would_do(found, start, held, wanted) and found.size == start.size and found.paint == start.paint
  }

  claim every goal: Build {
    if would_do(goal, start, held, wanted) {
      result is some(found) and remoteness(found, start) <= remoteness(goal, start)
    }
  }

  best_from(start, held, wanted, :near(start), none)
}

// The least that a bicycle for these hills can cost, if it has what `start` does in `held`.
pub fn least_total(start: Build, held: [Slot], hills: Hills) -> Usd? {
  claim is_least(result, start, held, hills)

  sheet.total(try best_from(cheapened(start, held), held, Needs { hills }, :cheap, none))
}

type Aim = near(Build) | cheap

// The lower the better, from the left.
type Rank = (Bool, Bool, Bool, Int, Int, Int)

// This doesn't share its code with `remoteness`, or one slip would change both it and its claim.
fn Aim.rank(self, build: Build) -> Rank {
  claim if self is :near(start) { result == remoteness(build, start) }

  total = sheet.total(build).units
  :near(start) = self else return (false, false, false, 0, 0, total)

  (
    build.frame != start.frame,
    build.wheels.rim != start.wheels.rim,
    build.handlebar.clamp != start.handlebar.clamp,
    Slot.all.count(slot => build.part(slot) != start.part(slot)),
    Slot.all.sum(slot => (build.part(slot).price().units - start.part(slot).price().units).abs()),
    total,
  )
}

// The better of `best` and the best build that would do and has `build`'s parts in `settled`.
//
// Every other slot has the part that suits the aim best. So no swap can improve the rank, and the
// search stops as soon as a build has no faults, or ranks behind one that's been found.
fn best_from(build: Build, settled: [Slot], wanted: Needs, aim: Aim, best: Build?) -> Build? {
  proved require aim.is_suited_by(build, settled)
  claim result == best or is_answer(result, build, settled, wanted)
  claim if best is some(rival) { aim.is_as_good(result, rival) }
  claim every goal: Build {
    if would_do(goal, build, settled, wanted) { aim.is_as_good(result, goal) }
  }

  prove every goal: Build {
    if goal.agrees_with(build, settled) {
      aim.rank(build) <= aim.rank(goal)
        and sheet.total(cheapened(build, settled)) <= sheet.total(goal)
    }
  } by {
    no_swap_ranks_better(aim, build, settled, goal)
    no_swap_costs_less(cheapened(build, settled), settled, goal)
  }

  if best is some(found) and aim.rank(found) < aim.rank(build) { return best }
  if not wanted.is_met(:budget, cheapened(build, settled)) { return best }

  // Starting with the fault that has the fewest ways out finds a dead end soonest.
  fault = faults_in(build, wanted).min_by(it => it.slots().count(slot => not settled.has(slot)))
    else return better(build, best, aim)
  prove every goal: Build {
    if goal.agrees_with(build, fault.slots()) { not would_do(goal, build, settled, wanted) }
  } by {
    faults.stays_faulty(fault, build, goal, wanted)
  }

  way_out = fault.slots().first_where(it => not settled.has(it)) else return best

  // The frame counts most, so settling it first soon finds a rank that's hard to beat.
  best_by_slot(
    if settled.has(:frame) { way_out } else { :frame },
    build,
    settled,
    wanted,
    aim,
    best,
  )
}

// Does what `best_from` does, by trying each part in `slot`. Keeping the one that's there is first.
fn best_by_slot(
  slot: Slot,
  build: Build,
  settled: [Slot],
  wanted: Needs,
  aim: Aim,
  best: Build?,
) -> Build? {
  proved require aim.is_suited_by(build, settled) and not settled.has(slot)
  claim result == best or is_answer(result, build, settled, wanted)
  claim if best is some(rival) { aim.is_as_good(result, rival) }
  claim every goal: Build {
    if would_do(goal, build, settled, wanted) { aim.is_as_good(result, goal) }
  }

  now_settled: List<Slot> = settled + [slot]
  parts = slot.parts()
  var so_far = best_from(build, now_settled, wanted, aim, best)
  for at, part in parts {
    invariant so_far == best or is_answer(so_far, build, settled, wanted)
    invariant every goal: Build {
      if would_do(goal, build, settled, wanted)
          and (goal.part(slot) == build.part(slot) or parts[..at].has(goal.part(slot))) {
        aim.is_as_good(so_far, goal)
      }
    }

    if not build.has(part) {
      so_far = best_from(build.with_part(part), now_settled, wanted, aim, so_far)
    }
  }

  so_far
}

// A tie goes by the codes, so that it doesn't depend on the order of the search.
fn better(build: Build, best: Build?, aim: Aim) -> Build {
  claim result == build or result == best
  claim aim.rank(result) <= aim.rank(build)
  claim if best is some(rival) { aim.rank(result) <= aim.rank(rival) }

  rival = best else return build
  if (aim.rank(build), code.encode(build)) < (aim.rank(rival), code.encode(rival)) {
    build
  } else {
    rival
  }
}

const cheapest_parts: List<Part> =
  Slot.all.filter_map(slot => slot.parts().min_by(part => part.price()))

// `build` with the cheapest part in each slot that isn't held, whether or not it fits.
fn cheapened(build: Build, held: [Slot]) -> Build {
  claim result.agrees_with(build, held) and is_cheapest_outside(result, held)

  var cheap = build
  for at, part in cheapest_parts {
    invariant every tried in cheapest_parts[..at] { held.has(tried.slot()) or cheap.has(tried) }

    if not held.has(part.slot()) { cheap = cheap.with_part(part) }
  }

  cheap
}

// The rest is only for the proofs above.
spec fn is_answer(found: Build?, build: Build, settled: [Slot], wanted: Needs) -> Bool {
  found is some(it)
    and would_do(it, build, settled, wanted)
    and it.size == build.size
    and it.paint == build.paint
}

spec fn Aim.is_as_good(self, found: Build?, rival: Build) -> Bool {
  found is some(it) and @rank(it) <= @rank(rival)
}

spec fn Aim.is_suited_by(self, build: Build, settled: [Slot]) -> Bool {
  match self {
    :near(start) => every slot: Slot { settled.has(slot) or build.part(slot) == start.part(slot) }
    :cheap => is_cheapest_outside(build, settled)
  }
}

spec fn is_cheapest_outside(build: Build, held: [Slot]) -> Bool {
  every slot: Slot {
    held.has(slot) or build.part(slot) == cheapest_parts[Int(slot)]
  }
}

proof fn none_is_cheaper(part: Part) {
  claim cheapest_parts[Int(part.slot())].price() <= part.price()
}

proof fn no_swap_costs_less(build: Build, settled: [Slot], goal: Build) {
  require is_cheapest_outside(build, settled) and goal.agrees_with(build, settled)
  claim sheet.total(build) <= sheet.total(goal)

  prove every slot: Slot { build.part(slot).price() <= goal.part(slot).price() } by {
    none_is_cheaper(goal.part(slot))
  }

  sum_le(Slot.all, slot => build.part(slot).price().units, slot => goal.part(slot).price().units)
}

proof fn no_swap_ranks_better(aim: Aim, build: Build, settled: [Slot], goal: Build) {
  require aim.is_suited_by(build, settled) and goal.agrees_with(build, settled)
  claim aim.rank(build) <= aim.rank(goal)

  match aim {
    :cheap => no_swap_costs_less(build, settled, goal)
    :near(start) => is_on_the_way(start, build, goal)
  }
}

proof fn is_on_the_way(start: Build, build: Build, goal: Build) {
  require every slot: Slot {
    build.part(slot) == start.part(slot) or build.part(slot) == goal.part(slot)
  }

  claim remoteness(build, start) <= remoteness(goal, start)

  // Either they have the same parts, or `goal` takes more swaps.
  if Slot.all.first_where(slot => build.part(slot) != goal.part(slot)) is some(slot) {
    prove distance(build, start) < distance(goal, start) by { cases slot }
  } else {
    prove Build { ..goal, size: build.size, paint: build.paint } == build
  }
}
