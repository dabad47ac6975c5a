// The search for swaps that mend a build.
import ../catalog/parts { Part, Slot }
import ./build { Build }
import ./fit { Rule, broken_rules, is_compatible }

// Fit `part`, because `reason` is broken once the swaps before this one have been made.
pub data Swap { part: Part, reason: Rule }

// Swaps in the order that each leads to the next, and the build that they end in.
pub data Chain { swaps: List<Swap>, outcome: Build }

// Finds the chains of at most `limit` swaps that make `build` compatible and leave `held` alone.
//
// Only swapping one of a rule's parts can mend it. So this takes one broken rule, tries every other
// part in each of its slots, and goes on to whatever is broken then. No slot is swapped twice.
pub fn chains(build: Build, held: [Slot], limit: Size) -> List<Chain> {
  claim every chain in result { is_sound(chain, build, held) and chain.swaps.size <= limit }

  rule = tightest_broken_rule(build, held) else return [Chain { swaps: [], outcome: build }]
  if limit == 0 { return [] }

  // A slot stays settled once it's been tried, or the same outcome would be found in two orders.
  var found = List<Chain>(), settled: List<Slot> = held
  for slot in rule.slots {
    if settled.has(slot) { continue }
    settled.push(slot)

    for part in slot.parts() {
      if build.has(part) { continue }
      for rest in chains(build.with_part(part), settled, limit - 1) {
        found.push(Chain { ..rest, swaps: [Swap { part, reason: rule }] + rest.swaps })
      }
    }
  }

  found
}

// Starting with the rule that has the fewest ways out finds a dead end soonest.
fn tightest_broken_rule(build: Build, held: [Slot]) -> Rule? {
  broken_rules(build).min_by(rule => rule.slots.count(slot => not held.has(slot)))
}

// Finds the chains that have the fewest swaps. There are none if `build` can't be mended.
pub fn shortest_chains(build: Build, held: [Slot]) -> List<Chain> {
  claim every chain in result { is_sound(chain, build, held) }

  for limit in 0..=Slot.all.size {
    found = chains(build, held, limit)
    if not found.is_empty() { return found }
  }

  []
}

// The chain ends in a compatible build, keeps every held part, and lists just what it changes.
pub spec fn is_sound(chain: Chain, start: Build, held: [Slot]) -> Bool {
  is_compatible(chain.outcome)
    and chain.outcome.agrees_with(start, held)
    and chain.outcome.size == start.size
    and chain.outcome.paint == start.paint
    and every swap in chain.swaps {
      chain.outcome.has(swap.part) and not held.has(swap.part.slot())
    }
    and every slot: Slot {
      chain.outcome.part(slot) == start.part(slot)
        or any swap in chain.swaps { swap.part.slot() == slot }
    }
}
