// Puts the swaps that lead to a bicycle in an order in which each has a reason.
import ./build { Build }
import ./faults { Fault, faults_in }
import ./gears
import ./needs { Needs }
import ./sheet
import ./swaps { Chain, Swap }
import ./swaps_spec { distance, lists_its_changes }

// `goal` has no faults, and is the nearest such build to `build`. So there's a fault at every step
// short of it, or the build at that step would be nearer.
pub fn swaps_toward(goal: Build, build: Build, wanted: Needs) -> List<Swap> {
  proved require goal.size == build.size and goal.paint == build.paint
  claim lists_its_changes(Chain { swaps: result, outcome: goal }, build)
  claim result.size == distance(build, goal)

  if build == goal { return [] }

  swap = next_swap(goal, build, wanted) else panic("a swap toward the nearest build has no reason")
  proof swaps_spec.gets_closer(build, goal, swap.part)
  [swap] + swaps_toward(goal, build.with_part(swap.part), wanted)
}

// Of the swaps that are left, the one that does most to mend the most pressing fault.
fn next_swap(goal: Build, build: Build, wanted: Needs) -> Swap? {
  claim if result is some(swap) { goal.has(swap.part) and not build.has(swap.part) }

  reason = try faults_in(build, wanted).min_by(turn)
  parts = reason.slots().map(slot => goal.part(slot)).filter(part => not build.has(part))
  Swap { part: try parts.min_by(part => extent(reason, build.with_part(part))), reason }
}

// A clash follows the swap that caused it. The budget is last, since the others move the total.
table turn(fault: Fault) -> Int {
  :clash(_)      => 0
  :miss(:hills)  => 1
  :miss(:budget) => 2
}

// A measure of the fault, which a swap that helps brings down.
fn extent(fault: Fault, build: Build) -> F64 {
  match fault {
    :clash(rule) => if rule.holds(build) { 0.0 } else { 1.0 }
    :miss(:hills) => gears.lowest_meters(build)
    :miss(:budget) => F64(sheet.total(build).units)
  }
}
