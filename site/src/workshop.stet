// What the customer is looking at, and what each of the page's controls does.
import ./catalog/finishing { FrameSize, Paint }
import ./catalog/parts { Part, Slot }
import ./rules/build { Build }
import ./rules/fit { Bike }
import ./rules/offers { Offer }
import ./work

pub var open_slot = Slot.frame

// The part whose clash has the focus, and which gets the focus back when that closes.
pub var focused_part: Part? = none

// A part that was chosen but can't go on yet.
pub var wanted: Part? = none

// Which of its offers is drawn. If none is, the clash itself is drawn.
pub var preview_index: Int? = none

pub live bench = work.session.bench
pub live bike = @bench.bike

// These follow the bench, so an offer can't outlive a lock that's put on after it was shown.
pub live offered: List<Offer> = if @wanted is some(part) { @bench.offers(part) } else { [] }
pub live previewed: Offer? = if @preview_index is some(index) { @offered.get(index) } else { none }

// The bike with the wanted part forced onto it.
pub live forced: Build = if @wanted is some(part) { @bike.with_part(part) } else { @bike }

// What the side view shows.
pub live shown: Build = @previewed?.chain.outcome else @forced

pub fn open_shelf(slot: Slot) {
  close_clash()
  @open_slot = slot
  @focused_part = none
}

pub fn choose(part: Part) {
  close_clash()
  if not work.change_to(@bike.with_part(part)) { @wanted = part }
}

pub fn note_focus(part: Part?) { @focused_part = part }

pub fn preview(index: Int?) { @preview_index = index }

pub fn accept(offer: Offer) {
  if work.change_to(offer.chain.outcome) { close_clash() }
}

pub fn close_clash() {
  @wanted = none
  @preview_index = none
}

pub fn lock(slot: Slot) {
  @preview_index = none
  work.lock(slot)
}

pub fn unlock(slots: [Slot]) {
  @preview_index = none
  work.unlock(slots)
}

pub fn set_paint(paint: Paint) { _ = work.change_to(Build { ..@bike, paint }) }

pub fn set_size(size: FrameSize) { _ = work.change_to(Build { ..@bike, size }) }

pub fn start_from(other: Bike, locked: [Slot] = []) {
  close_clash()
  work.start_from(other, locked)
}

pub fn step_back() {
  close_clash()
  work.step_back()
}

pub fn step_forward() {
  close_clash()
  work.step_forward()
}
