// The search for swaps that mend a build. The words that its claims use are in swaps_spec.stet.
import ../catalog/parts { Part, Slot }
import ./build { Build }
import ./fit { Rule, broken_rules, is_compatible }
import ./swaps_spec { can_reach, is_sound }

// Fit `part`, for a reason that's about the build once the swaps before this one are made. The
// search has only a Guess at that. An offer has a Fault that the swap helps to mend, from
// reasons.stet.
pub data Swap<Reason> { part: Part, reason: Reason }

// The clash that led the search to a swap's slot, though it may be another swap that mends it.
pub data Guess { clash: Rule }

// Swaps in the order that each leads to the next, and the build that they end in.
pub data Chain<Reason> { swaps: List<Swap<Reason>>, outcome: Build }

// Finds the chains that have the fewest swaps. There are none only if `build` can't be mended.
pub fn shortest_chains(build: Build, held: [Slot]) -> List<Chain<Guess>> {
  claim every chain in result { is_sound(chain, build, held) }
  claim every goal: Build {
    if is_compatible(goal) and goal.agrees_with(build, held) {
      not result.is_empty()
        and every chain in result { chain.swaps.size <= swaps_spec.distance(build, goal) }
    }
  }

  for limit in 0..=Slot.all.size {
    invariant every goal: Build { not can_reach(goal, build, held, limit - 1) }

    found = chains(build, held, limit)
    if not found.is_empty() { return found }
  }

  []
}

// Finds chains of at most `limit` swaps that make `build` compatible and leave `held` alone.
//
// Only swapping one of a rule's parts can mend it. So this takes one broken rule, tries every other
// part in each of its slots, and goes on to whatever is broken then. No slot is swapped twice.
pub fn chains(build: Build, held: [Slot], limit: Size) -> List<Chain<Guess>> {
  claim every chain in result { is_sound(chain, build, held) and chain.swaps.size <= limit }
  claim if result.is_empty() {
    every goal: Build { not can_reach(goal, build, held, limit) }
  }

  rule = tightest_broken_rule(build, held) else return [Chain { swaps: [], outcome: build }]

  // A slot stays settled once it's been tried, or the same outcome would be found in two orders.
  var found = List<Chain<Guess>>(), settled: List<Slot> = held
  for at, slot in rule.slots {
    invariant every tried in rule.slots[..at] { settled.has(tried) }
    invariant if found.is_empty() {
      every goal: Build {
        if can_reach(goal, build, held, limit) { goal.agrees_with(build, settled) }
      }
    }

    if settled.has(slot) { continue }
    found.append(chains_from_slot(slot, rule, build, settled, limit))
    settled.push(slot)
  }

  prove every goal: Build {
    if goal.agrees_with(build, rule.slots) { not is_compatible(goal) }
  } by {
    swaps_spec.stays_broken(rule, build, goal)
  }

  found
}

// Starting with the rule that has the fewest ways out finds a dead end soonest.
fn tightest_broken_rule(build: Build, held: [Slot]) -> Rule? {
  claim if result is some(rule) { not rule.holds(build) } else { is_compatible(build) }

  broken_rules(build).min_by(rule => rule.slots.count(slot => not held.has(slot)))
}

// The chains whose first swap is in `slot`.
fn chains_from_slot(
  slot: Slot,
  clash: Rule,
  build: Build,
  held: [Slot],
  limit: Size,
) -> List<Chain<Guess>> {
  proved require not held.has(slot)
  claim every chain in result { is_sound(chain, build, held) and chain.swaps.size <= limit }
  claim if result.is_empty() {
    every goal: Build {
      if can_reach(goal, build, held, limit) { goal.part(slot) == build.part(slot) }
    }
  }

  if limit == 0 { return [] }

  parts = slot.parts()
  var found = List<Chain<Guess>>()
  for at, part in parts {
    invariant if found.is_empty() {
      every goal: Build {
        if can_reach(goal, build, held, limit) and parts[..at].has(goal.part(slot)) {
          goal.part(slot) == build.part(slot)
        }
      }
    }

    if not build.has(part) {
      found.append(chains_from_swap(Swap { part, reason: Guess { clash } }, build, held, limit))
    }
  }

  found
}

// The chains that begin with `swap`.
fn chains_from_swap(
  swap: Swap<Guess>,
  build: Build,
  held: [Slot],
  limit: Size,
) -> List<Chain<Guess>> {
  proved require limit > 0 and not held.has(swap.part.slot()) and not build.has(swap.part)
  claim every chain in result { is_sound(chain, build, held) and chain.swaps.size <= limit }
  claim if result.is_empty() {
    every goal: Build {
      if can_reach(goal, build, held, limit) { not goal.has(swap.part) }
    }
  }

  next = build.with_part(swap.part)
  now_held: List<Slot> = held + [swap.part.slot()]
  prove every goal: Build {
    if goal.has(swap.part) {
      swaps_spec.distance(next, goal) == swaps_spec.distance(build, goal) - 1
    }
  } by {
    swaps_spec.gets_closer(build, goal, swap.part)
  }

  chains(next, now_held, limit - 1).map(rest => Chain { ..rest, swaps: [swap] + rest.swaps })
}
