// The page's state: what's on the bench, and what the customer is looking at.
import ./catalog/finishing { FrameSize, Paint }
import ./catalog/parts { Part, Slot }
import ./memory
import ./rules/build { Build }
import ./rules/fit { Bike }
import ./rules/offers { Offer }
import ./rules/session { Session }

pub var session = resume()

// Until the customer changes something, all that Undo and Redo can retrace is following a link.
var has_edited = false

pub var open_slot = Slot.frame

// The part whose clash has the focus, and which gets the focus back when that closes.
pub var focused_part: Part? = none

// A part that was chosen but can't go on yet.
pub var wanted: Part? = none

// Which of its offers is drawn. If none is, the clash itself is drawn.
pub var preview_index: Int? = none

pub live bench = @session.bench
pub live bike = @bench.bike

// These follow the bench, so an offer can't outlive a lock that's put on after it was shown.
pub live offered: List<Offer> = if @wanted is some(part) { @bench.offers(part) } else { [] }
pub live previewed: Offer? = if @preview_index is some(index) { @offered.get(index) } else { none }

// The bike with the wanted part forced onto it.
pub live forced: Build = if @wanted is some(part) { @bike.with_part(part) } else { @bike }

// What the side view shows.
pub live shown: Build = @previewed?.chain.outcome else @forced

fn resume() -> Session { Session(memory.last_bench()) }

// A link's bicycle isn't saved over the customer's own until they change it.
task open_link {
  if memory.linked_bike() is some(linked) {
    if linked == @bike {
      memory.keep_in_tab(@bench)
    } else {
      @session.start_from(linked, locked: memory.saved_locks(linked))
    }
  }
}

pub fn open_shelf(slot: Slot) {
  close_clash()
  @open_slot = slot
  @focused_part = none
}

pub fn choose(part: Part) {
  close_clash()
  if not change_to(@bike.with_part(part)) { @wanted = part }
}

pub fn note_focus(part: Part?) { @focused_part = part }

pub fn preview(index: Int?) { @preview_index = index }

pub fn accept(offer: Offer) {
  if change_to(offer.chain.outcome) { close_clash() }
}

pub fn close_clash() {
  @wanted = none
  @preview_index = none
}

pub fn lock(slot: Slot) {
  @preview_index = none
  step((edit it) => it.lock(slot))
}

pub fn unlock(slots: [Slot]) {
  @preview_index = none
  step((edit it) => it.unlock(slots))
}

pub fn set_paint(paint: Paint) { _ = change_to(Build { ..@bike, paint }) }

pub fn set_size(size: FrameSize) { _ = change_to(Build { ..@bike, size }) }

pub fn start_from(other: Bike) {
  close_clash()
  step((edit it) => it.start_from(other))
}

pub fn step_back() {
  close_clash()
  retrace((edit it) => it.step_back())
}

pub fn step_forward() {
  close_clash()
  retrace((edit it) => it.step_forward())
}

// Returns false if a clash or a lock forbids it.
fn change_to(changed: Build) -> Bool { step((edit it) => it.change_to(changed)) }

// Takes a step, and saves the bench if that changed it.
fn step<R: Owned>(make_change: fn(edit Session) -> R) -> R {
  before = copy @session.bench
  answer = make_change(edit @session)
  if @session.bench != before {
    @has_edited = true
    memory.keep(@session.bench)
  }

  answer
}

// Going back and forth between a link's bicycle and one's own is only looking, so it leaves what's
// saved for the next visit alone.
fn retrace(move: fn(edit Session)) {
  before = copy @session.bench
  move(edit @session)
  if @session.bench == before { return }

  if @has_edited {
    memory.keep(@session.bench)
  } else {
    is_back_at_own = not @session.history.can_undo()
    if is_back_at_own { memory.keep_in_tab(@session.bench) }
    memory.put_in_address(@session.bench.bike)
  }
}
