// What the customer is looking at, and what each of the page's controls does.
import ./catalog/finishing { FrameSize, Paint }
import ./catalog/parts { Part, Slot }
import ./my_needs
import ./my_size
import ./rules/build { Build }
import ./rules/fit { Bike }
import ./rules/offers { Offer }
import ./work

// What's in the shelf's place. A clash is of a part that was chosen but can't go on yet.
pub type ShelfPlace = shelf | clash(Part) | needs_offer

// What a control last put there.
var requested = ShelfPlace.shelf

// The offer for the needs gives way to the shelf as soon as they're met.
pub live shelf_place: ShelfPlace = if @is_request_stale { :shelf } else { @requested }
live is_request_stale = @requested == :needs_offer and not @misses_a_need

// The shelf that's showing, or that comes back when a clash or an offer is put away.
pub var open_slot = Slot.frame

// The part whose clash has the focus, and which gets the focus back when that closes.
pub var focused_part: Part? = none

// Whether a control has changed what's in the shelf's place, and that has yet to be scrolled to.
pub var has_new_answer = false

// Which offer is drawn. If none is, the clash itself is drawn.
pub var preview_index: Int? = none

pub live bench = work.session.bench
pub live bike = @bench.bike

pub live misses_a_need = not my_needs.current.are_met_by(@bike)

// These follow the bench and the needs, so an offer can't outlive a change to either.
pub live offered: List<Offer> = match @shelf_place {
  :shelf => []
  :clash(part) => @bench.offers_with_needs(part, my_needs.current)
  :needs_offer => if @bench.offer_to_meet(my_needs.current) is some(offer) { [offer] } else { [] }
}

pub live previewed: Offer? = if @preview_index is some(index) { @offered.get(index) } else { none }

// The bike, with any part that clashes forced onto it.
pub live forced: Build = if @shelf_place is :clash(part) { @bike.with_part(part) } else { @bike }

// What the side view shows.
pub live shown: Build = @previewed?.chain.outcome else @forced

// Once the needs are met, the next one to be missed shouldn't take the shelf away unasked.
task forget_request {
  run while @is_request_stale

  show_shelf()
}

fn show(place: ShelfPlace) {
  @requested = place
  @preview_index = none
}

fn show_and_scroll(place: ShelfPlace) {
  show(place)
  @has_new_answer = true
}

pub fn show_shelf() { show(:shelf) }

pub fn show_shelf_and_scroll() { show_and_scroll(:shelf) }

pub fn meet_needs() {
  show_and_scroll(:needs_offer)
  @focused_part = none
}

pub fn open_shelf(slot: Slot) {
  show_and_scroll(:shelf)
  @open_slot = slot
  @focused_part = none
}

pub fn choose(part: Part) {
  show(:shelf)
  if not work.change_to(@bike.with_part(part)) { show_and_scroll(:clash(part)) }
}

pub fn note_answer_shown() { @has_new_answer = false }

pub fn note_focus(part: Part?) { @focused_part = part }

pub fn preview(index: Int?) { @preview_index = index }

pub fn accept(offer: Offer) {
  if work.change_to(offer.chain.outcome) { show_and_scroll(:shelf) }
}

pub fn lock(slot: Slot) {
  before_changing_locks()
  work.lock(slot)
}

pub fn unlock(slots: [Slot]) {
  before_changing_locks()
  work.unlock(slots)
}

// Any offers that are showing follow the locks.
fn before_changing_locks() {
  @preview_index = none
  if @shelf_place != :shelf { @has_new_answer = true }
}

pub fn set_paint(paint: Paint) { _ = work.change_to(Build { ..@bike, paint }) }

pub fn set_size(size: FrameSize) {
  my_size.set(size)
  _ = work.change_to(Build { ..@bike, size })
}

pub fn start_from(other: Bike, locked: [Slot]) {
  before_replacing_bike()
  work.start_from(other, locked)
}

pub fn open_code(other: Bike) {
  before_replacing_bike()
  work.open_code(other)
}

pub fn step_back() {
  before_replacing_bike()
  work.step_back()
}

pub fn step_forward() {
  before_replacing_bike()
  work.step_forward()
}

// A clash doesn't outlast the bicycle that it was with, but the offer for the needs follows it.
fn before_replacing_bike() {
  @preview_index = none
  if @requested is :clash(_) { @requested = :shelf }
}
