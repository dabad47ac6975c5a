// The priced build sheet.
import fields
import ../catalog/parts { Slot }
import ../catalog/standards { Usd }
import ./build { Build }

pub data Line { slot: Slot, title: Text, grams: Int, price: Usd }
pub Line is fields.Fields

pub fn lines(build: Build) -> List<Line> {
  claim result.map(line => line.slot) == Slot.all
  claim every line in result { line.price == build.part(line.slot).price() }
  claim result.sum(line => line.price.units) == total(build).units

  Slot.all.map(slot => line_for(build, slot))
}

fn line_for(build: Build, slot: Slot) -> Line {
  listing = build.part(slot).listing()
  Line { slot, title: listing.title, grams: listing.grams, price: listing.price }
}

pub fn total(build: Build) -> Usd {
  // This names each part, so that none can be left out or charged twice.
  claim result.units
    == build.frame.price.units
      + build.fork.price.units
      + build.wheels.price.units
      + build.tires.price.units
      + build.brakes.price.units
      + build.crankset.price.units
      + build.cassette.price.units
      + build.derailleur.price.units
      + build.levers.price.units
      + build.handlebar.price.units
      + build.saddle.price.units
      + build.extras.price.units

  Usd.units(Slot.all.sum(slot => build.part(slot).price().units))
}

pub fn grams(build: Build) -> Int { lines(build).sum(line => line.grams) }
