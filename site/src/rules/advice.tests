import ./needs { Budget, Hills }
import ./starters { Starter }

test "a higher budget and fewer locks are each given if they would do" {
  bench = Bench(Starter.racer.bike, locked: [:wheels, :saddle, :frame])
  expect advice_for(bench, Needs { budget: 4000.00 })
    == Advice { least_budget: 4673.87, locks_to_lift: [:wheels], least_unlocked: none }
  expect advice_for(bench, Needs { budget: 1000.00 })
    == Advice { least_budget: 4673.87, locks_to_lift: [], least_unlocked: none }
}

test "following the advice brings an offer, and doing any less doesn't" (
  starter: Starter,
  locked: List<Slot>,
  hills: Hills,
  tens_of_dollars: u8,
) {
  set_time_limit(120s)
  bench = Bench(starter.bike, locked: locked)
  wanted = Needs { budget: budget_of(100_000 + 1000 * Int(tens_of_dollars)), hills }
  if bench.offer_to_meet(wanted) is not none { return }

  Advice { least_budget, locks_to_lift, least_unlocked } = advice_for(bench, wanted)
  expect (least_unlocked is none) == (least_budget is not none or not locks_to_lift.is_empty())
  expect (least_budget is none) == (bench.offer_to_meet(Needs { hills }) is none)
  expect locks_to_lift.is_empty() == (Bench(bench.bike).offer_to_meet(wanted) is none)
  if least_budget is some(least) { expect is_just_enough(least, bench, hills) }
  if least_unlocked is some(least) { expect is_just_enough(least, Bench(bench.bike), hills) }
  if locks_to_lift.is_empty() { return }

  left = locked.filter(slot => not locks_to_lift.has(slot))
  expect Bench(bench.bike, locked: left).offer_to_meet(wanted) is not none
  for slot in locks_to_lift {
    expect Bench(bench.bike, locked: left + [slot]).offer_to_meet(wanted) is none
  }
}

fn budget_of(cents: Int) -> Budget { Budget.of(Usd.units(cents)) else panic("it's out of range") }

fn is_just_enough(least: Usd, bench: Bench, hills: Hills) -> Bool {
  bench.offer_to_meet(Needs { budget: budget_of(least.units), hills }) is not none
    and bench.offer_to_meet(Needs { budget: budget_of(least.units - 1), hills }) is none
}
