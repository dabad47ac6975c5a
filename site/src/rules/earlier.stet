// The bicycles that have been saved over, newest first.
import json
import ../catalog/parts { Slot }
import ./bench { Bench }
import ./code
import ./fit { Bike }
import ./saves { Saved, bench_in, saved_form }
import ./starters { Starter }

const max_listed = 5

// Whether `last` joins the list when `next` is saved over it. `changed_from` is what the tab had
// before a change, an Undo or a Redo, and is none if `next` is from the Showroom or a code.
pub fn joins(last: Bench, next: Bench, changed_from: Bike?) -> Bool {
  // What was only opened takes nobody's place, and opening it doesn't lose the work that was saved.
  claim if last.is_only_opened { not result }
  claim if next.is_only_opened and changed_from is none and not last.is_only_opened {
    result or is_from_showroom(last)
  }

  is_still_saved = next.bike == last.bike and not next.is_only_opened
  has_work = not last.is_only_opened and not is_from_showroom(last)
  has_work and not is_still_saved and changed_from != last.bike
}

// Whether any of these saves has `bike` as the customer's own work.
pub fn is_work_in(forms: [Saved], bike: Bike) -> Bool {
  forms.any(form => bench_in(form) is some(kept) and kept.bike == bike and not kept.is_only_opened)
}

// Whether it's one of the Showroom's in any size, and so has no work in it to lose.
fn is_from_showroom(bench: Bench) -> Bool {
  claim result
    == (bench.locked.is_empty() and any starter: Starter {
      starter.bike.paint == bench.bike.paint
        and every slot: Slot { starter.bike.part(slot) == bench.bike.part(slot) }
    })

  bench.locked.is_empty()
    and Starter.all.any(starter => starter.in_size(bench.bike.size) == bench.bike)
}

// The list once `newest` has joined it. The others aren't opened, so one that can't be stays too.
pub fn with_newest(listed: [Saved], newest: Bench) -> List<Saved> {
  spec written = code.encode(newest.bike)
  claim result.size == min(1 + listed.count(it => it.code != written), 5)
  claim bench_in(result[0]) == newest
  claim result[1..] == listed.filter(it => it.code != written)[..result.size - 1]

  form = saved_form(newest)
  var forms = [form] + listed.filter(other => other.code != form.code)
  forms.truncate(max_listed)
  forms
}

// A record that's damaged is read as an empty one, so that it doesn't take the others with it.
pub fn read_list(text: Str) -> List<Saved>? {
  records = try json.try_decode<List<json.Tree>>(text)
  records.map(record => json.try_decode<Saved>(json.encode(record)) else Saved {})
}
