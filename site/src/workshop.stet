// The page's state: what's on the bench, and what the customer is looking at.
import extra/undo
import ./catalog/finishing { FrameSize, Paint }
import ./catalog/parts { Part, Slot }
import ./memory
import ./rules/bench { Bench }
import ./rules/build { Build }
import ./rules/fit { Bike }
import ./rules/offers { Offer }

pub var bench = memory.last_bench()
pub var history = undo.History<Bench>.new()
pub var open_slot = Slot.frame

// The focus goes back to this part when a clash closes.
pub var last_chosen: Part? = none

// A part that was chosen but can't go on yet.
pub var wanted: Part? = none

// Which of its offers is drawn. If none is, the clash itself is drawn.
pub var preview_index: Int? = none

pub live bike = @bench.bike

// These follow the bench, so an offer can't outlive a lock that's put on after it was shown.
pub live offered: List<Offer> = if @wanted is some(part) { @bench.offers(part) } else { [] }
pub live previewed: Offer? = if @preview_index is some(index) { @offered.get(index) } else { none }

// The bike with the wanted part forced onto it.
pub live forced: Build = if @wanted is some(part) { @bike.with_part(part) } else { @bike }

// What the side view shows.
pub live shown: Build = @previewed?.chain.outcome else @forced

// A link's bicycle isn't saved over the customer's own until they change it.
task open_link {
  if memory.linked_bike() is some(linked) and linked != @bike {
    @history.change(edit @bench, it => it = Bench(linked))
  }
}

pub fn open_shelf(slot: Slot) {
  close_clash()
  @open_slot = slot
  @last_chosen = none
}

pub fn choose(part: Part) {
  close_clash()
  @last_chosen = part
  if not change_to(@bike.with_part(part)) { @wanted = part }
}

pub fn preview(index: Int?) { @preview_index = index }

pub fn accept(offer: Offer) {
  if change_to(offer.chain.outcome) { close_clash() }
}

pub fn close_clash() {
  @wanted = none
  @preview_index = none
}

pub fn set_locked(slots: [Slot], is_locked: Bool) {
  @preview_index = none
  var next = copy @bench
  for slot in slots { next.set_locked(slot, is_locked) }
  step_to(next)
}

pub fn set_paint(paint: Paint) { _ = change_to(Build { ..@bike, paint }) }

pub fn set_size(size: FrameSize) { _ = change_to(Build { ..@bike, size }) }

// This isn't a swap but another bicycle, so the locks go with the old one.
pub fn start_from(other: Bike) {
  close_clash()
  step_to(Bench(other))
}

pub fn step_back() {
  close_clash()
  if @history.undo(edit @bench) { memory.keep(@bench) }
}

pub fn step_forward() {
  close_clash()
  if @history.redo(edit @bench) { memory.keep(@bench) }
}

// Returns false if a clash or a lock forbids it.
fn change_to(changed: Build) -> Bool {
  var next = copy @bench
  is_allowed = next.change_to(changed)
  step_to(next)
  is_allowed
}

// A lock is a step too, so Undo lifts it before it can change the locked part.
fn step_to(next: Bench) {
  if next == @bench { return }
  @history.record(replace(edit @bench, next))
  memory.keep(next)
}
