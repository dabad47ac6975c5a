// Keeps the bicycle between visits. The address has this tab's bicycle, so that it can be reloaded,
// bookmarked or sent. The browser's storage has the last one that was worked on, with its locks,
// and a few that were saved over.
import json { Json }
import page
import router
import storage
import widgets/toasts
import ./catalog/parts { Slot }
import ./my_size
import ./rules/bench { Bench }
import ./rules/code
import ./rules/earlier { Arrival }
import ./rules/fit { Bike }
import ./rules/saves { Saved, bench_in, saved_form, unopened_code }
import ./rules/starters { Starter }
import ./rules/wording

const shared_key = "bench"
const tab_key = "tab-bench"

live saved = storage.slot(shared_key, Saved {})

// The address has no locks, and another tab may save over `saved`. So a reload or a link starts
// from what's here.
live saved_in_tab = storage.slot(tab_key, Saved {}, area: :session)

live replaced = storage.slot("earlier", List<Saved>(), from_text: earlier.read_list)
pub live earlier_bikes = @replaced.value

// The code of each save that couldn't be opened, until its notice is dismissed.
data Reported { codes: List<Text> = [] }
Reported is Json

live reported = storage.slot("unopened", Reported {})
pub live unopened_codes = @reported.value.codes

// The bench as it was last left, or the shop's own if there's none.
pub fn last_bench() -> Bench {
  own_bench() else bench_in(@saved.value) else Bench(Starter.gravel.in_size(my_size.current))
}

fn own_bench() -> Bench? {
  if is_new_visit() { none } else { bench_in(@saved_in_tab.value) }
}

fn is_new_visit() -> Bool { router.query("bike") is none }

// Gives a notice to each save that `last_bench` had to pass over.
pub fn report_unopened() {
  if not is_new_visit() { _ = report(:session, tab_key) }
  if own_bench() is none { _ = report(:local, shared_key) }
}

// Returns false if the save needs a notice, and the browser refused to keep one.
fn report(area: page.StorageArea, key: Str) -> Bool {
  written = unopened_at(area, key) else return true
  @reported.change(it => if not it.codes.has(written) { it.codes.push(written) })
  not @reported.has_failed
}

// A slot doesn't give the text that it couldn't read, which may still have a code in it.
fn unopened_at(area: page.StorageArea, key: Str) -> Text? {
  unopened_code(try Storage.get(area, key))
}

// The save goes with its notice, or the next visit would report it again.
pub fn dismiss(written: Str) {
  erase_unopened(:local, shared_key, written)
  erase_unopened(:session, tab_key, written)
  @reported.change(it => it.codes.retain(other => other != written))
}

fn erase_unopened(area: page.StorageArea, key: Str, written: Str) {
  if unopened_at(area, key) == written { _ = Storage.set(area, key, none) }
}

// The bicycle that the address names, if any. If its code is damaged, the customer is told.
pub fn linked_bike() -> Bike? {
  code.decode(try router.query("bike")) catch error {
    toasts.show(
      "The link's bicycle couldn't be opened. {wording.code_problem(error)}",
      kind: :error,
      duration: 0s,
    )
    return none
  }
}

// A code has no locks, but a link to the saved bicycle shouldn't lift the ones that it has.
pub fn locks_for_link(bike: Bike) -> List<Slot> { saved_locks(@saved.value, bike) }

fn saved_locks(form: Saved, bike: Bike) -> List<Slot> {
  // Any locks that a link arrives with were saved for that very bicycle, and it gets all of those.
  claim result.is_empty() or bench_in(form) == Bench(bike, locked: result)
  claim if bench_in(form) is some(kept) and kept.bike == bike { result == kept.locked }

  last = bench_in(form) else return []
  if last.bike == bike { last.locked } else { [] }
}

// Whether the bicycle of a code or a link is only opened, going by all that's saved and listed.
pub fn is_only_opened(bike: Bike) -> Bool {
  @saved.read_again()
  @replaced.read_again()
  earlier.is_only_opened(bike, [@saved.value, @saved_in_tab.value] + @replaced.value)
}

pub fn keep(current: Bench, arrival: Arrival) {
  if make_way_for(current, arrival) { @saved.set(saved_form(current)) }
  keep_in_tab(current)
  put_in_address(current.bike)
}

// Lists the saved bicycle if `next` replaces it, or reports it if it can't be opened. Returns false
// if the browser refused to keep that, since saving over it would then lose it.
fn make_way_for(next: Bench, arrival: Arrival) -> Bool {
  // This tab may not have heard of another's save yet.
  @saved.read_again()
  last = bench_in(@saved.value) else return report(:local, shared_key)
  if not earlier.joins(last, next, arrival) { return true }

  @replaced.change(it => it = earlier.with_newest(it, last))
  not @replaced.has_failed
}

pub fn keep_in_tab(current: Bench) {
  if report(:session, tab_key) { @saved_in_tab.set(saved_form(current)) }
}

pub fn put_in_address(bike: Bike) { router.replace("?bike={code.encode(bike)}") }
