// The bicycles that have been saved over, newest first. Only the customer's own work is listed, so
// this also says which codes give a bicycle that's only opened.
import json
import ../catalog/parts { Slot }
import ./bench { Bench }
import ./code
import ./fit { Bike }
import ./saves { Saved, bench_in, saved_form }
import ./starters { Starter }

const max_listed = 5

// How a tab came by the bench that it's saving. A fresh start is from the Showroom, the list or a
// code. Anything else, even Undo or Redo, is a change to the bicycle that the tab had.
pub type Arrival = fresh_start | changed_from(Bike)

// Whether `last` joins the list when `next` is saved over it.
pub fn joins(last: Bench, next: Bench, arrival: Arrival) -> Bool {
  // What was only opened takes nobody's place, and opening it doesn't lose the work that was saved.
  claim if last.is_only_opened { not result }
  claim if next.is_only_opened and arrival == :fresh_start and not last.is_only_opened {
    result or is_from_showroom(last)
  }

  // There's no work in it to lose.
  if last.is_only_opened or is_from_showroom(last) { return false }

  // The work goes on in `next`.
  if arrival == :changed_from(last.bike) { return false }

  // Saving the same bicycle again loses nothing, unless it would then count as only opened.
  next.bike != last.bike or next.is_only_opened
}

// A code doesn't say whose bicycle it is. So `bike` is only opened, unless a save has it as work.
pub fn is_only_opened(bike: Bike, forms: [Saved]) -> Bool {
  forms.filter_map(bench_in).all(kept => kept.bike != bike or kept.is_only_opened)
}

// Whether it's one of the Showroom's in any size, and so has no work in it to lose.
fn is_from_showroom(bench: Bench) -> Bool {
  claim result
    == (bench.locked.is_empty() and any starter: Starter {
      starter.bike.paint == bench.bike.paint
        and every slot: Slot { starter.bike.part(slot) == bench.bike.part(slot) }
    })

  bench.locked.is_empty()
    and Starter.all.any(starter => starter.in_size(bench.bike.size) == bench.bike)
}

// The list once `newest` has joined it. The others aren't opened, so one that can't be stays too.
pub fn with_newest(listed: [Saved], newest: Bench) -> List<Saved> {
  spec written = code.encode(newest.bike)
  claim result.size == min(1 + listed.count(it => it.code != written), 5)
  claim bench_in(result[0]) == newest
  claim result[1..] == listed.filter(it => it.code != written)[..result.size - 1]

  form = saved_form(newest)
  var forms = [form] + listed.filter(other => other.code != form.code)
  forms.truncate(max_listed)
  forms
}

// A record that's damaged is read as an empty one, so that it doesn't take the others with it.
pub fn read_list(text: Str) -> List<Saved>? {
  records = try json.try_decode<List<json.Tree>>(text)
  records.map(record => json.try_decode<Saved>(json.encode(record)) else Saved {})
}
