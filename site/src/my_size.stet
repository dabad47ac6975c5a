// The customer's own size. It's kept apart from the bicycle, so that nothing which replaces that,
// or undoes a change to it, can touch it. Nor can it share a file with the needs, since work.stet
// reads it as it starts, and my_needs.stet imports work.stet.
import json { Json }
import storage
import ./catalog/finishing { FrameSize }

// Browsers already have the size in this form, and under this key.
data Rider { size: FrameSize? = none }
Rider is Json

live kept = storage.slot("rider", Rider {})
pub live current = @kept.value.size

pub fn set(chosen: FrameSize) { @kept.set(Rider { size: chosen }) }

// A tab that was frozen hasn't heard of a size that was pressed in another.
pub fn read_again() { @kept.read_again() }
