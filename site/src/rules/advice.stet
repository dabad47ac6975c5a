// What to tell a customer when no bicycle meets their needs and keeps their locks.
import ../catalog/parts { Slot }
import ../catalog/standards { Usd }
import ./bench { Bench }
import ./needs { Needs }
import ./search { least_total }
import ./search_spec { any_would_do, is_least }

pub data Advice {
  // The least budget that would do with these locks, if any would.
  least_budget: Usd?,
  // Lifting these would do with this budget. It's empty if lifting them all wouldn't.
  locks_to_lift: List<Slot>,
  // The least budget with no locks, which is only given if neither of those would do.
  least_unlocked: Usd?,
}

pub fn advice_for(current: Bench, wanted: Needs) -> Advice {
  spec bike = current.bike
  spec left = current.locked.filter(slot => not result.locks_to_lift.has(slot))
  spec can_unlock = any_would_do(bike, [], wanted)

  claim is_least(result.least_budget, bike, current.locked, wanted.hills)
  claim every slot in result.locks_to_lift { current.locked.has(slot) }
  claim if can_unlock { any_would_do(bike, left, wanted) } else { result.locks_to_lift.is_empty() }
  claim if result.least_budget is none and not can_unlock {
    is_least(result.least_unlocked, bike, [], wanted.hills)
  } else {
    result.least_unlocked is none
  }

  least_budget = least_total(current.bike, current.locked, wanted.hills)
  if can_be_met(current, [], wanted) {
    kept = current.locks_that_can_stay(locked => can_be_met(current, locked, wanted))
    prove can_be_met(current, kept, wanted)
    return Advice { least_budget, locks_to_lift: current.locks_besides(kept), least_unlocked: none }
  }

  least_unlocked = if least_budget is none {
    least_total(current.bike, [], wanted.hills)
  } else {
    none
  }

  Advice { least_budget, locks_to_lift: [], least_unlocked }
}

// The cheapest bicycle settles this, and is found much sooner than the nearest.
fn can_be_met(current: Bench, locked: [Slot], wanted: Needs) -> Bool {
  claim result == any_would_do(current.bike, locked, wanted)

  least = least_total(current.bike, locked, wanted.hills) else return false
  least <= (wanted.budget else return true)
}
