// The priced build sheet.
import fields
import ../catalog/parts { Slot }
import ../catalog/standards { Usd }
import ./build { Build }

pub data Line { slot: Slot, title: Text, grams: Int, price: Usd }
pub Line is fields.Fields

pub fn lines(build: Build) -> List<Line> {
  claim result.map(line => line.slot) == Slot.all
  claim every line in result { line.price == build.part(line.slot).price() }
  claim result.sum(line => line.price.units) == total(build).units

  // Each line names the part that it charges for.
  claim every line in result {
    (line.title, line.price, line.grams) == row_in(line.slot, build)
  }

  Slot.all.map(slot => line_for(build, slot))
}

// This reads the catalog's tables itself, so that it can't share a mistake in `Part.listing`.
spec fn row_in(slot: Slot, build: Build) -> (Text, Usd, Int) {
  match slot {
    :frame => (build.frame.title, build.frame.price, build.frame.grams)
    :fork => (build.fork.title, build.fork.price, build.fork.grams)
    :wheels => (build.wheels.title, build.wheels.price, build.wheels.grams)
    :tires => (build.tires.title, build.tires.price, build.tires.grams)
    :brakes => (build.brakes.title, build.brakes.price, build.brakes.grams)
    :crankset => (build.crankset.title, build.crankset.price, build.crankset.grams)
    :cassette => (build.cassette.title, build.cassette.price, build.cassette.grams)
    :derailleur => (build.derailleur.title, build.derailleur.price, build.derailleur.grams)
    :levers => (build.levers.title, build.levers.price, build.levers.grams)
    :handlebar => (build.handlebar.title, build.handlebar.price, build.handlebar.grams)
    :saddle => (build.saddle.title, build.saddle.price, build.saddle.grams)
    :extras => (build.extras.title, build.extras.price, build.extras.grams)
  }
}

fn line_for(build: Build, slot: Slot) -> Line {
  listing = build.part(slot).listing()
  Line { slot, title: listing.title, grams: listing.grams, price: listing.price }
}

pub fn total(build: Build) -> Usd {
  // This names each part, so that none can be left out or charged twice.
  claim result.units
    == build.frame.price.units
      + build.fork.price.units
      + build.wheels.price.units
      + build.tires.price.units
      + build.brakes.price.units
      + build.crankset.price.units
      + build.cassette.price.units
      + build.derailleur.price.units
      + build.levers.price.units
      + build.handlebar.price.units
      + build.saddle.price.units
      + build.extras.price.units

  Usd.units(Slot.all.sum(slot => build.part(slot).price().units))
}

pub fn grams(build: Build) -> Int { lines(build).sum(line => line.grams) }
