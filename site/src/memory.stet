// Keeps the bicycle between visits. The address has this tab's bicycle, so that it can be reloaded,
// bookmarked or sent. The browser's storage has the last one that was worked on, with its locks.
import json { Json }
import router
import storage
import widgets/toasts
import ./catalog/parts { Slot }
import ./rules/bench { Bench }
import ./rules/code
import ./rules/fit { Bike }
import ./rules/starters { Starter }
import ./rules/wording

data Saved { code: Text = "", locked: List<Text> = [] }
Saved is Json

live saved = storage.slot("bench", Saved {})

// The bench as it was last left, or the shop's own on a first visit.
pub fn last_bench() -> Bench {
  bike = code.decode(@saved.value.code) catch _ { return Bench(Starter.gravel.bike) }
  Bench(bike, locked: @saved.value.locked.filter_map(name => Slot.from_name(name)))
}

// The bicycle that the address names, if any. If its code is damaged, the customer is told.
pub fn linked_bike() -> Bike? {
  code.decode(try router.query("bike")) catch error {
    toasts.show(
      "The link's bicycle couldn't be opened. {wording.code_problem(error)}",
      kind: :error,
      duration: 0s,
    )
    return none
  }
}

pub fn keep(current: Bench) {
  written = code.encode(current.bike)
  @saved.set(Saved { code: written, locked: current.locked.map(slot => Text(slot.name)) })
  router.replace("?bike={written}")
}
