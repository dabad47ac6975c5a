// What the search for a bicycle that meets the needs promises.
import ../catalog/parts { Slot }
import ../catalog/standards { Usd }
import ./build { Build }
import ./fit { is_compatible }
import ./needs { Hills, Needs }
import ./sheet
import ./swaps_spec { distance }

// `goal` is compatible, meets the needs, and has what `start` does in the held slots.
pub spec fn would_do(goal: Build, start: Build, held: [Slot], wanted: Needs) -> Bool {
  is_compatible(goal) and wanted.are_met_by(goal) and goal.agrees_with(start, held)
}

pub spec fn any_would_do(start: Build, held: [Slot], wanted: Needs) -> Bool {
  any goal: Build { would_do(goal, start, held, wanted) }
}

// `least` is the total of a bicycle that would do for these hills, and none costs less. It's none
// just when there's no such bicycle.
pub spec fn is_least(least: Usd?, start: Build, held: [Slot], hills: Hills) -> Bool {
  wanted = Needs { hills }
  total = least else return not any_would_do(start, held, wanted)
  is_reached = any goal: Build {
    would_do(goal, start, held, wanted) and sheet.total(goal) == total
  }

  is_reached and every goal: Build {
    if would_do(goal, start, held, wanted) { total <= sheet.total(goal) }
  }
}

// The customer's six preferences, in order. The lower the better, and false is below true.
// The search has its own copy in `Aim.rank`, so that a slip there can't change what's promised.
pub spec fn remoteness(goal: Build, start: Build) -> (Bool, Bool, Bool, Int, Int, Int) {
  (
    goal.frame != start.frame,
    goal.wheels.rim != start.wheels.rim,
    goal.handlebar.clamp != start.handlebar.clamp,
    distance(goal, start),
    Slot.all.sum(slot => (goal.part(slot).price().units - start.part(slot).price().units).abs()),
    sheet.total(goal).units,
  )
}
