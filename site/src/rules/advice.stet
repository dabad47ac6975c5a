// What to tell a customer when no bicycle meets their needs and keeps their locks.
import ../catalog/parts { Slot }
import ../catalog/standards { Usd }
import ./bench { Bench }
import ./needs { Needs }
import ./search { least_total }

pub data Advice {
  // The least budget that would do with these locks, if any would.
  least_budget: Usd?,
  // Lifting these would do with this budget. It's empty if lifting them all wouldn't.
  locks_to_lift: List<Slot>,
  // The least budget with no locks, which is only given if neither of those would do.
  least_unlocked: Usd?,
}

pub fn advice_for(current: Bench, wanted: Needs) -> Advice {
  least_budget = least_total(current.bike, current.locked, wanted.hills)
  if can_be_met(current, [], wanted) {
    locks_to_lift = current.locks_in_the_way(locked => can_be_met(current, locked, wanted))
    return Advice { least_budget, locks_to_lift, least_unlocked: none }
  }

  least_unlocked = if least_budget is none {
    least_total(current.bike, [], wanted.hills)
  } else {
    none
  }

  Advice { least_budget, locks_to_lift: [], least_unlocked }
}

// The cheapest bicycle settles this, and is found much sooner than the nearest.
fn can_be_met(current: Bench, locked: [Slot], wanted: Needs) -> Bool {
  least = least_total(current.bike, locked, wanted.hills) else return false
  least <= (wanted.budget else return true)
}
