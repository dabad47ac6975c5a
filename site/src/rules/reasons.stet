// Puts the swaps that lead to a bicycle in an order in which each has a reason, which is a fault
// that it helps to mend.
import ../catalog/parts { Part }
import ./build { Build }
import ./faults { Fault, faults_in }
import ./fit { Room, Rule }
import ./gears
import ./needs { Needs }
import ./sheet
import ./swaps { Chain, Guess, Swap }
import ./swaps_spec { distance, lists_its_changes }

// A chain from the search, with a reason for each swap. If every guess is right, those are the
// reasons. Otherwise the same swaps are put in another order.
pub fn explained(chain: Chain<Guess>, build: Build) -> Chain<Fault> {
  proved require lists_its_changes(chain, build)
  proved require chain.swaps.size == distance(build, chain.outcome)
  claim result.outcome == chain.outcome and result.swaps.size == chain.swaps.size
  claim lists_its_changes(result, build)

  swaps = if are_guesses_right(chain, build) {
    chain.swaps.map(swap => Swap { part: swap.part, reason: Fault.clash(swap.reason.clash) })
  } else {
    swaps_toward(chain.outcome, build, Needs {})
  }

  Chain { swaps, outcome: chain.outcome }
}

fn are_guesses_right(chain: Chain<Guess>, build: Build) -> Bool {
  var so_far = build
  for swap in chain.swaps {
    if help(swap.reason.clash, swap.part, so_far, chain.outcome) == :no_help { return false }
    so_far = so_far.with_part(swap.part)
  }

  true
}

// `goal` has no faults, and is the nearest such build to `build`. So there's a fault at every step
// short of it, or the build at that step would be nearer.
pub fn swaps_toward(goal: Build, build: Build, wanted: Needs) -> List<Swap<Fault>> {
  proved require goal.size == build.size and goal.paint == build.paint
  claim lists_its_changes(Chain { swaps: result, outcome: goal }, build)
  claim result.size == distance(build, goal)

  if build == goal { return [] }

  swap = next_swap(goal, build, wanted) else panic("a swap toward the nearest build has no reason")
  proof swaps_spec.gets_closer(build, goal, swap.part)
  [swap] + swaps_toward(goal, build.with_part(swap.part), wanted)
}

// Of the swaps that are left, the one that does most to mend the most pressing fault.
fn next_swap(goal: Build, build: Build, wanted: Needs) -> Swap<Fault>? {
  claim if result is some(swap) { goal.has(swap.part) and not build.has(swap.part) }

  reason = try faults_in(build, wanted).min_by(turn)
  parts = reason.slots().map(slot => goal.part(slot)).filter(part => not build.has(part))
  Swap { part: try most_helpful(parts, reason, build, goal), reason }
}

// A clash follows the swap that caused it. The budget is last, since the others move the total.
table turn(fault: Fault) -> Int {
  :clash(_)      => 0
  :miss(:hills)  => 1
  :miss(:budget) => 2
}

fn most_helpful(parts: [Part], fault: Fault, build: Build, goal: Build) -> Part? {
  match fault {
    :clash(rule) => parts.min_by(part => Int(help(rule, part, build, goal)))
    :miss(:hills) => parts.min_by(part => gears.lowest_meters(build.with_part(part)))
    :miss(:budget) => parts.min_by(part => sheet.total(build.with_part(part)))
  }
}

// What a swap does for a clash, from the most to the least.
type Help = mends | shares_the_mending | no_help

fn help(rule: Rule, part: Part, build: Build, goal: Build) -> Help {
  next = build.with_part(part)
  if rule.holds(next) { return :mends }

  is_needed = not rule.holds(goal.with_part(build.part(part.slot())))
  if is_needed and is_eased(rule, build, next) { :shares_the_mending } else { :no_help }
}

// Whether the figure that the clash is worded with gets better. Only a rule about three parts can
// take two swaps, since the part that caused a clash stays.
fn is_eased(rule: Rule, was: Build, now: Build) -> Bool {
  match rule {
    :frame_clearance => has_more_room(fit.room_in_frame(was), fit.room_in_frame(now))
    :fork_clearance => has_more_room(fit.room_in_fork(was), fit.room_in_fork(now))
    :pedal_clearance => fit.bracket_height(now) > fit.bracket_height(was)
    :chain_slack =>
      now.derailleur.capacity - fit.slack(now) > was.derailleur.capacity - fit.slack(was)
    :derailleur_clearance => fit.derailleur_height(now) > fit.derailleur_height(was)
    else => false
  }
}

fn has_more_room(was: Room, now: Room) -> Bool {
  match was.rub() {
    :too_wide => now.beside > was.beside
    :too_tall => now.above > was.above
  }
}
