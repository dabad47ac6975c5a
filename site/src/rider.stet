// The customer's own size. It's kept apart from the bicycle, so that nothing which replaces that,
// or undoes a change to it, can touch it.
import json { Json }
import storage
import ./catalog/finishing { FrameSize }

data Rider { size: FrameSize? = none }
Rider is Json

live kept = storage.slot("rider", Rider {})
pub live size = @kept.value.size

pub fn set_size(chosen: FrameSize) { @kept.set(Rider { size: chosen }) }

// A tab that was frozen hasn't heard of a size that was pressed in another.
pub fn read_size_again() { @kept.read_again() }
