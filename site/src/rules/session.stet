// The bench, with the steps that led to it. Only the methods here can change it, and none of them
// takes a Bench, so the page can't slip in one that has lost a lock.
import extra/undo
import ../catalog/parts { Slot }
import ./bench { Bench }
import ./build { Build }
import ./fit { Bike }

// app.stet limits who may make a Session, and who may call the exceptions.
pub type Session { pub readonly bench: Bench, pub readonly history: undo.History<Bench> }
  claim every pub method except [unlock, start_from, step_back, step_forward] {
    keeps_locks(old @bench, @bench)
  }

// Whatever was locked is still locked, and is still the same part.
spec fn keeps_locks(was: Bench, now: Bench) -> Bool {
  every slot in was.locked {
    now.locked.has(slot) and now.bike.part(slot) == was.bike.part(slot)
  }
}

pub fn Session.new(first: Bench) -> Session {
  claim result.bench == first

  Session { bench: first, history: undo.History<Bench>.new() }
}

// Returns false if a clash or a lock forbids it.
pub fn Session.change_to(edit self, build: Build) -> Bool {
  claim result == (old @bench).allows(build)
  claim @bench.bike == (if result { build } else { old @bench.bike })
  claim @bench.is_only_opened == (old @bench.is_only_opened and @bench.bike == old @bench.bike)

  var next = copy @bench
  is_allowed = next.change_to(build)
  @step_to(next)
  is_allowed
}

pub fn Session.lock(edit self, slot: Slot) {
  claim @bench.bike == old @bench.bike and @bench.locked.has(slot)
  claim not @bench.is_only_opened

  var next = copy @bench
  next.set_locked(slot, true)
  @step_to(next)
}

pub fn Session.unlock(edit self, slots: [Slot]) {
  claim @bench.bike == old @bench.bike
  claim every slot: Slot {
    @bench.locked.has(slot) == ((old @bench).locked.has(slot) and not slots.has(slot))
  }

  var next = copy @bench
  for slot in slots { next.set_locked(slot, false) }
  @step_to(next)
}

// This isn't a swap but another bicycle, so the locks go with the old one.
pub fn Session.start_from(
  edit self,
  other: Bike,
  locked: [Slot] = [],
  is_only_opened: Bool = false,
) {
  claim @bench.bike == other and @bench.locked == locked

  // Opening the bicycle that's already here doesn't change whose work it is.
  claim @bench.is_only_opened
    == (locked.is_empty()
      and if other == old @bench.bike { old @bench.is_only_opened } else { is_only_opened })

  mark = if other == @bench.bike { @bench.is_only_opened } else { is_only_opened }
  @step_to(Bench(other, locked: locked, is_only_opened: mark))
}

pub fn Session.step_back(edit self) { @history.undo(edit @bench) }

pub fn Session.step_forward(edit self) { @history.redo(edit @bench) }

// A lock is a step too, so Undo lifts it before it can change the locked part.
fn Session.step_to(edit self, next: Bench) {
  claim @bench == next

  if next != @bench { @history.record(replace(edit @bench, next)) }
}
