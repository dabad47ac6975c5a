// The customer's bicycle and locks. Only this file can change or save them, so keep it to these
// few steps. Whatever else a control does belongs in workshop.stet.
import ./catalog/parts { Slot }
import ./memory
import ./rules/build { Build }
import ./rules/earlier { Arrival }
import ./rules/fit { Bike }
import ./rules/session { Session }

pub var session = resume()

// Until the customer changes something, all that Undo and Redo can retrace is following a link.
var has_edited = false

fn resume() -> Session { Session(memory.last_bench()) }

// A link's bicycle isn't saved over the customer's own until they change it.
task open_link {
  // This comes first, since a link can replace the tab's own save.
  memory.report_unopened()
  if memory.linked_bike() is some(linked) {
    if linked == @session.bench.bike {
      memory.keep_in_tab(@session.bench)
    } else {
      locked = memory.locks_for_link(linked)
      @session.start_from(linked, locked: locked, is_only_opened: memory.is_only_opened(linked))
    }
  }
}

// Returns false if a clash or a lock forbids it.
pub fn change_to(changed: Build) -> Bool { change((edit it) => it.change_to(changed)) }

pub fn lock(slot: Slot) { change((edit it) => it.lock(slot)) }

// These five can lift a lock, so app.stet lists the controls that may reach them.
pub fn unlock(slots: [Slot]) { change((edit it) => it.unlock(slots)) }
pub fn step_back() { retrace((edit it) => it.step_back()) }
pub fn step_forward() { retrace((edit it) => it.step_forward()) }

pub fn start_from(other: Bike, locked: [Slot]) {
  step(:fresh_start, (edit it) => it.start_from(other, locked: locked))
}

pub fn open_code(other: Bike) {
  is_only_opened = memory.is_only_opened(other)
  step(:fresh_start, (edit it) => it.start_from(other, is_only_opened: is_only_opened))
}

fn change<R: Owned>(make_change: fn(edit Session) -> R) -> R {
  step(:changed_from(@session.bench.bike), make_change)
}

// Takes a step, and saves the bench if that changed it.
fn step<R: Owned>(arrival: Arrival, make_change: fn(edit Session) -> R) -> R {
  before = copy @session.bench
  answer = make_change(edit @session)
  if @session.bench != before {
    @has_edited = true
    memory.keep(@session.bench, arrival)
  }

  answer
}

// Going back and forth between a link's bicycle and one's own is only looking, so it leaves what's
// saved for the next visit alone.
fn retrace(move: fn(edit Session)) {
  before = copy @session.bench
  move(edit @session)
  if @session.bench == before { return }

  if @has_edited {
    memory.keep(@session.bench, :changed_from(before.bike))
  } else {
    is_back_at_own = not @session.history.can_undo()
    if is_back_at_own { memory.keep_in_tab(@session.bench) }
    memory.put_in_address(@session.bench.bike)
  }
}
