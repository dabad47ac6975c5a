import ../catalog/chassis { Brakes, Fork, Frame, Tires, Wheels }
import ../catalog/drivetrain { Cassette, Crankset, Derailleur, Levers }
import ../catalog/finishing { Extras, FrameSize, Handlebar, Paint, Saddle }
import ../catalog/parts { Part, Slot }

// A part for every slot. They may clash, and fit.stet says whether they do.
pub data Build {
  frame: Frame,
  fork: Fork,
  wheels: Wheels,
  tires: Tires,
  brakes: Brakes,
  crankset: Crankset,
  cassette: Cassette,
  derailleur: Derailleur,
  levers: Levers,
  handlebar: Handlebar,
  saddle: Saddle,
  extras: Extras,
  size: FrameSize,
  paint: Paint,
}

pub fn Build.part(self, slot: Slot) -> Part {
  claim result.slot() == slot

  match slot {
    :frame => :frame(@frame)
    :fork => :fork(@fork)
    :wheels => :wheels(@wheels)
    :tires => :tires(@tires)
    :brakes => :brakes(@brakes)
    :crankset => :crankset(@crankset)
    :cassette => :cassette(@cassette)
    :derailleur => :derailleur(@derailleur)
    :levers => :levers(@levers)
    :handlebar => :handlebar(@handlebar)
    :saddle => :saddle(@saddle)
    :extras => :extras(@extras)
  }
}

pub fn Build.has(self, part: Part) -> Bool { @part(part.slot()) == part }

pub fn Build.with_part(self, part: Part) -> Build {
  claim result.has(part)
  claim every slot: Slot { slot == part.slot() or result.part(slot) == @part(slot) }
  claim result.size == @size and result.paint == @paint

  match part {
    :frame(frame) => Build { ..self, frame }
    :fork(fork) => Build { ..self, fork }
    :wheels(wheels) => Build { ..self, wheels }
    :tires(tires) => Build { ..self, tires }
    :brakes(brakes) => Build { ..self, brakes }
    :crankset(crankset) => Build { ..self, crankset }
    :cassette(cassette) => Build { ..self, cassette }
    :derailleur(derailleur) => Build { ..self, derailleur }
    :levers(levers) => Build { ..self, levers }
    :handlebar(handlebar) => Build { ..self, handlebar }
    :saddle(saddle) => Build { ..self, saddle }
    :extras(extras) => Build { ..self, extras }
  }
}

// Whether the two builds have the same part in each of these slots.
pub fn Build.agrees_with(self, other: Build, slots: [Slot]) -> Bool {
  slots.all(slot => @part(slot) == other.part(slot))
}
