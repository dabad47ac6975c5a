// The customer's bicycle and locks. Only this file can change or save them, so keep it to these
// few steps. Whatever else a control does belongs in workshop.stet.
import ./catalog/parts { Slot }
import ./memory
import ./rules/build { Build }
import ./rules/fit { Bike }
import ./rules/session { Session }

pub var session = resume()

// Until the customer changes something, all that Undo and Redo can retrace is following a link.
var has_edited = false

fn resume() -> Session { Session(memory.last_bench()) }

// A link's bicycle isn't saved over the customer's own until they change it.
task open_link {
  // This comes first, since a link can replace the tab's own save.
  memory.report_unopened()
  if memory.linked_bike() is some(linked) {
    if linked == @session.bench.bike {
      memory.keep_in_tab(@session.bench)
    } else {
      locked = memory.locks_for_link(linked)
      @session.start_from(linked, locked: locked, is_mine: memory.is_mine(linked))
    }
  }
}

// Returns false if a clash or a lock forbids it.
pub fn change_to(changed: Build) -> Bool { step((edit it) => it.change_to(changed)) }

pub fn lock(slot: Slot) { step((edit it) => it.lock(slot)) }

// These four can lift a lock, so app.stet lists the controls that may reach them.
pub fn unlock(slots: [Slot]) { step((edit it) => it.unlock(slots)) }
pub fn step_back() { retrace((edit it) => it.step_back()) }
pub fn step_forward() { retrace((edit it) => it.step_forward()) }

pub fn start_from(other: Bike, locked: [Slot], is_from_code: Bool) {
  is_mine = not is_from_code or memory.is_mine(other)
  step((edit it) => it.start_from(other, locked: locked, is_mine: is_mine), is_fresh_start: true)
}

// Takes a step, and saves the bench if that changed it.
fn step<R: Owned>(make_change: fn(edit Session) -> R, is_fresh_start: Bool = false) -> R {
  before = copy @session.bench
  answer = make_change(edit @session)
  if @session.bench != before {
    @has_edited = true
    memory.keep(@session.bench, if is_fresh_start { none } else { before.bike })
  }

  answer
}

// Going back and forth between a link's bicycle and one's own is only looking, so it leaves what's
// saved for the next visit alone.
fn retrace(move: fn(edit Session)) {
  before = copy @session.bench
  move(edit @session)
  if @session.bench == before { return }

  if @has_edited {
    memory.keep(@session.bench, before.bike)
  } else {
    is_back_at_own = not @session.history.can_undo()
    if is_back_at_own { memory.keep_in_tab(@session.bench) }
    memory.put_in_address(@session.bench.bike)
  }
}
