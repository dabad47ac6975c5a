// What the search for swaps promises, and two facts that its proof rests on.
import ../catalog/parts { Part, Slot }
import ./build { Build }
import ./fit { Rule, is_compatible }
import ./swaps { Chain }

// The chain ends in a compatible build, keeps every held part, and lists just what it changes.
pub spec fn is_sound<Reason>(chain: Chain<Reason>, start: Build, held: [Slot]) -> Bool {
  is_compatible(chain.outcome)
    and chain.outcome.agrees_with(start, held)
    and lists_its_changes(chain, start)
    and chain.swaps.size == distance(start, chain.outcome)
}

pub spec fn lists_its_changes<Reason>(chain: Chain<Reason>, start: Build) -> Bool {
  Chain { swaps, outcome } = chain
  are_made = every swap in swaps { outcome.has(swap.part) and not start.has(swap.part) }
  are_all = every slot: Slot {
    outcome.part(slot) == start.part(slot) or swaps.any(swap => swap.part.slot() == slot)
  }

  are_made and are_all and outcome.size == start.size and outcome.paint == start.paint
}

// How many slots hold different parts.
pub spec fn distance(one: Build, other: Build) -> Int {
  claim 0 <= result <= Slot.all.size

  Slot.all.count(slot => one.part(slot) != other.part(slot))
}

// Whether `goal` is a compatible build that `limit` swaps reach, without touching a held slot.
pub spec fn can_reach(goal: Build, start: Build, held: [Slot], limit: Int) -> Bool {
  is_compatible(goal) and goal.agrees_with(start, held) and distance(start, goal) <= limit
}

pub proof fn stays_broken(rule: Rule, build: Build, goal: Build) {
  require not rule.holds(build)
  claim if goal.agrees_with(build, rule.slots) { not is_compatible(goal) }

  if goal.agrees_with(build, rule.slots) {
    prove not rule.holds(goal) by { cases rule }
  }
}

pub proof fn gets_closer(build: Build, goal: Build, part: Part) {
  claim if goal.has(part) and not build.has(part) {
    distance(build.with_part(part), goal) == distance(build, goal) - 1
  }

  next = build.with_part(part)
  count_differs_at(
    Slot.all,
    Int(part.slot()),
    slot => next.part(slot) != goal.part(slot),
    slot => build.part(slot) != goal.part(slot),
  )
}
