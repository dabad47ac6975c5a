// The customer's bicycle and locks, and every change that can be made to them.
import ../catalog/parts { Part, Slot }
import ./build { Build }
import ./fit { Bike, is_compatible }
import ./needs { Needs }
import ./offers { Offer, offer_for_needs, offers_for }
import ./search_spec { remoteness }
import ./swaps { shortest_chains }
import ./swaps_spec { distance, lists_its_changes }

// Since `bike` is a Bike, what's on the bench is compatible at every moment.
pub type Bench {
  pub readonly bike: Bike,
  pub readonly locked: List<Slot>,
  // It came from a code or a link, and the customer has done nothing to make it their own work.
  pub readonly is_only_opened: Bool,
}
  claim if @is_only_opened { @locked.is_empty() }

pub fn Bench.new(bike: Bike, locked: [Slot] = [], is_only_opened: Bool = false) -> Bench {
  claim result.bike == bike and result.locked == locked
  claim result.is_only_opened == (is_only_opened and locked.is_empty())

  Bench { bike, locked, is_only_opened: is_only_opened and locked.is_empty() }
}

pub fn Bench.is_locked(self, slot: Slot) -> Bool { @locked.has(slot) }

pub fn Bench.set_locked(edit self, slot: Slot, is_locked: Bool) {
  claim @bike == old @bike and @is_locked(slot) == is_locked
  claim every other: Slot {
    other == slot or @locked.has(other) == (old @locked).has(other)
  }

  claim @is_only_opened == (old @is_only_opened and not is_locked)

  @locked.retain(other => other != slot)
  if is_locked {
    @locked.push(slot)
    @is_only_opened = false
  }
}

// Whether the bicycle may become `build`.
pub fn Bench.allows(self, build: Build) -> Bool {
  claim result
    == (is_compatible(build) and every slot in @locked { build.part(slot) == @bike.part(slot) })

  is_compatible(build) and build.agrees_with(@bike, @locked)
}

// Returns false if a clash or a lock forbids it.
pub fn Bench.change_to(edit self, build: Build) -> Bool {
  claim result == old @allows(build)
  claim @bike == (if result { build } else { old @bike }) and @locked == old @locked
  claim every slot in @locked { @bike.part(slot) == (old @bike).part(slot) }
  claim @is_only_opened == (old @is_only_opened and @bike == old @bike)

  if not @allows(build) { return false }
  if build != @bike { @is_only_opened = false }
  @bike = build
  true
}

// The sets of swaps that would admit `part`.
pub fn Bench.offers(self, part: Part) -> List<Offer> {
  claim every offer in result {
    is_compatible(offer.chain.outcome) and offer.chain.outcome.has(part)
  }

  // Taking an offer is never refused.
  claim every offer in result { @allows(offer.chain.outcome) }
  claim every offer in result { offer.chain.outcome.agrees_with(@bike, @locked) }
  claim every offer in result { lists_its_changes(offer.chain, @bike.with_part(part)) }

  // If any bicycle at all has the part and keeps the locks, there's an offer that's no farther off.
  claim every goal: Build {
    if @allows(goal) and goal.has(part) {
      not result.is_empty() and result[0].chain.swaps.size <= distance(@bike.with_part(part), goal)
    }
  }

  held = @held_for(part) else return []
  offers_for(@bike.with_part(part), held)
}

// The offers for `part`. If none of them meets the needs, one that does comes last, if any can.
pub fn Bench.offers_with_needs(self, part: Part, wanted: Needs) -> List<Offer> {
  spec forced = @bike.with_part(part)
  spec count = @offers(part).size
  claim count <= result.size <= count + 1 and result[..count] == @offers(part)
  claim every offer in result {
    @allows(offer.chain.outcome)
      and offer.chain.outcome.has(part)
      and lists_its_changes(offer.chain, forced)
  }

  claim every offer in result[count..] { wanted.are_met_by(offer.chain.outcome) }

  // If no offer meets the needs, then no bicycle does that has the part and keeps the locks.
  claim every goal: Build {
    if @allows(goal) and goal.has(part) and wanted.are_met_by(goal) {
      any offer in result { wanted.are_met_by(offer.chain.outcome) }
        and every last in result[count..] {
          remoteness(last.chain.outcome, forced) <= remoteness(goal, forced)
        }
    }
  }

  usual = @offers(part)
  if usual.is_empty() or usual.any(offer => wanted.are_met_by(offer.chain.outcome)) { return usual }

  held = @held_for(part) else return usual
  last = offer_for_needs(@bike.with_part(part), held, wanted) else return usual
  usual + [last]
}

// The swaps that would meet the needs, or none if no bicycle does and keeps the locks.
pub fn Bench.offer_to_meet(self, wanted: Needs) -> Offer? {
  claim if result is some(offer) {
    @allows(offer.chain.outcome)
      and wanted.are_met_by(offer.chain.outcome)
      and lists_its_changes(offer.chain, @bike)
  }

  claim every goal: Build {
    if @allows(goal) and wanted.are_met_by(goal) {
      result is some(offer) and remoteness(offer.chain.outcome, @bike) <= remoteness(goal, @bike)
    }
  }

  offer_for_needs(@bike, @locked, wanted)
}

// How many swaps `part` would need, or none if the locks rule it out.
pub fn Bench.fewest_swaps(self, part: Part) -> Size? {
  claim (result is not none) == can_admit(@bike, @locked, part)
  claim every goal: Build {
    if @allows(goal) and goal.has(part) {
      result is some(count) and count <= distance(@bike.with_part(part), goal)
    }
  }

  claim if result is some(count) {
    any goal: Build {
      @allows(goal) and goal.has(part) and count == distance(@bike.with_part(part), goal)
    }
  }

  shortest = shortest_chains(@bike.with_part(part), try @held_for(part))
  shortest.first()?.swaps.size
}

// Whether any compatible bicycle has `part`, and has what `bike` does in the locked slots.
spec fn can_admit(bike: Build, locked: [Slot], part: Part) -> Bool {
  any goal: Build {
    is_compatible(goal)
      and goal.has(part)
      and every slot in locked { goal.part(slot) == bike.part(slot) }
  }
}

// The slots that swaps for `part` can't touch, or none if it would itself replace a locked part.
fn Bench.held_for(self, part: Part) -> List<Slot>? {
  if @is_locked(part.slot()) and not @bike.has(part) { return none }
  @locked + [part.slot()]
}

// Locks that would let `part` in if they were all lifted. Each one of them is needed for that.
pub fn Bench.locks_against(self, part: Part) -> List<Slot> {
  claim every slot in result { @locked.has(slot) }
  claim if can_admit(@bike, [], part) {
    can_admit(@bike, @locked.filter(slot => not result.has(slot)), part)
  }

  kept = @locks_that_can_stay(locked => admits(@bike, locked, part))
  blamed = @locks_besides(kept)

  // The locks that stay still let the part in, and they're all that's left once the rest are
  // lifted.
  prove if admits(@bike, [], part) { admits(@bike, kept, part) }
  proof fewer_locks_admit(@bike, kept, @locked.filter(slot => not blamed.has(slot)), part)
  blamed
}

fn admits(bike: Bike, locked: [Slot], part: Part) -> Bool {
  claim result == can_admit(bike, locked, part)

  Bench(bike, locked: locked).fewest_swaps(part) is not none
}

// The locks are put back one by one, from the frame down, so that the lesser parts give way. Each
// stays on only if it and those before it would still do.
pub fn Bench.locks_that_can_stay(self, would_do: pure fn([Slot]) -> Bool) -> List<Slot> {
  claim if would_do([]) { would_do(result) }

  var kept = List<Slot>()
  for slot in Slot.all {
    tried: List<Slot> = copy kept + [slot]
    if @is_locked(slot) and would_do(tried) { kept = tried }
  }

  kept
}

pub fn Bench.locks_besides(self, kept: [Slot]) -> List<Slot> {
  claim every slot: Slot {
    result.has(slot) == (@locked.has(slot) and not kept.has(slot))
  }

  Slot.all.filter(slot => @is_locked(slot) and not kept.has(slot))
}

proof fn fewer_locks_admit(bike: Build, more: [Slot], fewer: [Slot], part: Part) {
  require every slot in fewer { more.has(slot) }
  claim if can_admit(bike, more, part) { can_admit(bike, fewer, part) }
}
