// What the customer is looking at, and what each of the page's controls does.
import ./catalog/finishing { FrameSize, Paint }
import ./catalog/parts { Part, Slot }
import ./customer
import ./rider
import ./rules/build { Build }
import ./rules/fit { Bike }
import ./rules/offers { Offer }
import ./work

pub var open_slot = Slot.frame

// The part whose clash has the focus, and which gets the focus back when that closes.
pub var focused_part: Part? = none

// A part that was chosen but can't go on yet.
pub var wanted: Part? = none

// Whether Meet my needs was pressed, and its answer hasn't been put away.
var has_asked = false

// Whether a control has changed what's in the shelf's place, and that has yet to be scrolled to.
pub var has_new_answer = false

// Which offer is drawn. If none is, the clash itself is drawn.
pub var preview_index: Int? = none

pub live bench = work.session.bench
pub live bike = @bench.bike

pub live misses_a_need = not customer.needs.are_met_by(@bike)
pub live is_meeting_needs = @has_asked and @misses_a_need

// These follow the bench and the needs, so an offer can't outlive a change to either.
pub live offered: List<Offer> = if @wanted is some(part) {
  @bench.offers_with_needs(part, customer.needs)
} else if @is_meeting_needs and @bench.offer_to_meet(customer.needs) is some(offer) {
  [offer]
} else {
  []
}

pub live previewed: Offer? = if @preview_index is some(index) { @offered.get(index) } else { none }

// The bike with the wanted part forced onto it.
pub live forced: Build = if @wanted is some(part) { @bike.with_part(part) } else { @bike }

// What the side view shows.
pub live shown: Build = @previewed?.chain.outcome else @forced

// Once the needs are met, the next one to be missed shouldn't take the shelf away unasked.
task forget_asking {
  run while @has_asked and not @misses_a_need

  close_offers()
}

pub fn meet_needs() {
  close_clash()
  @has_asked = true
  @focused_part = none
  @has_new_answer = true
}

pub fn open_shelf(slot: Slot) {
  close_offers()
  @open_slot = slot
  @focused_part = none
  @has_new_answer = true
}

pub fn choose(part: Part) {
  close_offers()
  if work.change_to(@bike.with_part(part)) { return }

  @wanted = part
  @has_new_answer = true
}

pub fn note_answer_shown() { @has_new_answer = false }

pub fn note_focus(part: Part?) { @focused_part = part }

pub fn preview(index: Int?) { @preview_index = index }

pub fn accept(offer: Offer) {
  if work.change_to(offer.chain.outcome) { return_to_shelf() }
}

pub fn return_to_shelf() {
  close_offers()
  @has_new_answer = true
}

pub fn close_offers() {
  close_clash()
  @has_asked = false
}

// A clash doesn't outlast the bicycle that it was with, but the offer for the needs follows it.
fn close_clash() {
  @wanted = none
  @preview_index = none
}

pub fn lock(slot: Slot) {
  rethink_offers()
  work.lock(slot)
}

pub fn unlock(slots: [Slot]) {
  rethink_offers()
  work.unlock(slots)
}

// Any offers that are showing follow the locks.
fn rethink_offers() {
  @preview_index = none
  if @wanted is not none or @is_meeting_needs { @has_new_answer = true }
}

pub fn set_paint(paint: Paint) { _ = work.change_to(Build { ..@bike, paint }) }

pub fn set_size(size: FrameSize) {
  rider.set_size(size)
  _ = work.change_to(Build { ..@bike, size })
}

pub fn start_from(other: Bike, locked: [Slot]) {
  close_clash()
  work.start_from(other, locked)
}

pub fn open_code(other: Bike) {
  close_clash()
  work.open_code(other)
}

pub fn step_back() {
  close_clash()
  work.step_back()
}

pub fn step_forward() {
  close_clash()
  work.step_forward()
}
