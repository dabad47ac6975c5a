// Keeps the bicycle between visits. The address has this tab's bicycle, so that it can be reloaded,
// bookmarked or sent. The browser's storage has the last one that was worked on, with its locks,
// and a few that were saved over.
import router
import storage
import widgets/toasts
import ./catalog/parts { Slot }
import ./rules/bench { Bench }
import ./rules/code
import ./rules/earlier
import ./rules/fit { Bike }
import ./rules/saves { Saved, bench_in, saved_form }
import ./rules/starters { Starter }
import ./rules/wording

live saved = storage.slot("bench", Saved {})

// The address has no locks, and another tab may save over `saved`. So a reload or a link starts
// from what's here.
live saved_in_tab = storage.slot("tab-bench", Saved {}, area: :session)

live replaced = storage.slot("earlier", List<Saved>(), from_text: earlier.read_list)

pub live earlier_bikes = @replaced.value

// The bench as it was last left, or the shop's own on a first visit.
pub fn last_bench() -> Bench {
  is_new_visit = router.query("bike") is none
  own = if is_new_visit { none } else { bench_in(@saved_in_tab.value) }
  own else bench_in(@saved.value) else Bench(Starter.gravel.bike)
}

// The bicycle that the address names, if any. If its code is damaged, the customer is told.
pub fn linked_bike() -> Bike? {
  code.decode(try router.query("bike")) catch error {
    toasts.show(
      "The link's bicycle couldn't be opened. {wording.code_problem(error)}",
      kind: :error,
      duration: 0s,
    )
    return none
  }
}

// A code has no locks, but a link to the saved bicycle shouldn't lift the ones that it has.
pub fn locks_for_link(bike: Bike) -> List<Slot> { saved_locks(@saved.value, bike) }

fn saved_locks(form: Saved, bike: Bike) -> List<Slot> {
  // Any locks that a link arrives with were saved for that very bicycle, and it gets all of those.
  claim result.is_empty() or bench_in(form) == Bench(bike, locked: result)
  claim if bench_in(form) is some(kept) and kept.bike == bike { result == kept.locked }

  last = bench_in(form) else return []
  if last.bike == bike { last.locked } else { [] }
}

// `changed_from` is the bicycle that `current` was made from, or none if it's a fresh start.
pub fn keep(current: Bench, changed_from: Bike?) {
  if make_way_for(current.bike, changed_from) { @saved.set(saved_form(current)) }
  keep_in_tab(current)
  put_in_address(current.bike)
}

// Lists the saved bicycle if `next` replaces it. Returns false if the browser refused to, since
// saving over it would then lose it.
fn make_way_for(next: Bike, changed_from: Bike?) -> Bool {
  // This tab may not have heard of another's save yet.
  @saved.read_again()
  last = bench_in(@saved.value) else return true
  if not earlier.joins(last, next, changed_from) { return true }

  @replaced.change(it => it = earlier.with_newest(it, last))
  not @replaced.has_failed
}

pub fn keep_in_tab(current: Bench) { @saved_in_tab.set(saved_form(current)) }

pub fn put_in_address(bike: Bike) { router.replace("?bike={code.encode(bike)}") }
