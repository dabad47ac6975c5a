// The page's state: what's on the bench, and what the customer is looking at.
import ./catalog/finishing { FrameSize, Paint }
import ./catalog/parts { Part, Slot }
import ./rules/bench { Bench }
import ./rules/build { Build }
import ./rules/starters { Starter }

pub var bench = Bench(Starter.gravel.bike)
pub var open_slot = Slot.frame

pub live bike = @bench.bike

pub fn open_shelf(slot: Slot) { @open_slot = slot }

pub fn choose(part: Part) { _ = @bench.change_to(@bike.with_part(part)) }

pub fn set_paint(paint: Paint) { _ = @bench.change_to(Build { ..@bike, paint }) }

pub fn set_size(size: FrameSize) { _ = @bench.change_to(Build { ..@bike, size }) }
