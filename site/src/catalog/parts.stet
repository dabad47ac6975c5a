// One view of the whole catalog, for code that treats every kind of part alike.
import ./chassis { Brakes, Fork, Frame, Tires, Wheels }
import ./drivetrain { Cassette, Crankset, Derailleur, Levers }
import ./finishing { Extras, Handlebar, Saddle }
import ./standards { Usd }

// A place on the bicycle, which always holds exactly one part.
pub table Slot | title: Str   | about: Str {
  frame        | "Frame"      | "Pick any. If it clashes, you'll be offered swaps."
  fork         | "Fork"       | "It holds the front wheel, and its length tilts the frame."
  wheels       | "Wheels"     | "Their axles have to match the frame and the fork."
  tires        | "Tires"      | "Wider is softer, for as long as they clear the frame."
  brakes       | "Brakes"     | "They need the right mounts, wheels and levers."
  crankset     | "Crankset"   | "The front gears, with their changer and the pedals."
  cassette     | "Cassette"   | "The rear gears, with a chain to match."
  derailleur   | "Derailleur" | "The rear gear changer, which takes up the chain's slack."
  levers       | "Levers"     | "They work the brakes and the gears."
  handlebar    | "Handlebar"  | "It sets how you sit, and comes with a stem."
  saddle       | "Saddle"     | "Any of them fits, and each comes with its post."
  extras       | "Extras"     | "Fenders take some of the room around the tires."
}

pub type Part =
  | frame(Frame)
  | fork(Fork)
  | wheels(Wheels)
  | tires(Tires)
  | brakes(Brakes)
  | crankset(Crankset)
  | cassette(Cassette)
  | derailleur(Derailleur)
  | levers(Levers)
  | handlebar(Handlebar)
  | saddle(Saddle)
  | extras(Extras)

// What every part has, whatever its kind.
pub data Listing { title: Text, price: Usd, grams: Int }

pub fn Part.slot(self) -> Slot {
  match self {
    :frame(_) => :frame
    :fork(_) => :fork
    :wheels(_) => :wheels
    :tires(_) => :tires
    :brakes(_) => :brakes
    :crankset(_) => :crankset
    :cassette(_) => :cassette
    :derailleur(_) => :derailleur
    :levers(_) => :levers
    :handlebar(_) => :handlebar
    :saddle(_) => :saddle
    :extras(_) => :extras
  }
}

pub fn Part.listing(self) -> Listing {
  match self {
    :frame(it) => Listing { title: it.title, price: it.price, grams: it.grams }
    :fork(it) => Listing { title: it.title, price: it.price, grams: it.grams }
    :wheels(it) => Listing { title: it.title, price: it.price, grams: it.grams }
    :tires(it) => Listing { title: it.title, price: it.price, grams: it.grams }
    :brakes(it) => Listing { title: it.title, price: it.price, grams: it.grams }
    :crankset(it) => Listing { title: it.title, price: it.price, grams: it.grams }
    :cassette(it) => Listing { title: it.title, price: it.price, grams: it.grams }
    :derailleur(it) => Listing { title: it.title, price: it.price, grams: it.grams }
    :levers(it) => Listing { title: it.title, price: it.price, grams: it.grams }
    :handlebar(it) => Listing { title: it.title, price: it.price, grams: it.grams }
    :saddle(it) => Listing { title: it.title, price: it.price, grams: it.grams }
    :extras(it) => Listing { title: it.title, price: it.price, grams: it.grams }
  }
}

pub fn Part.title(self) -> Text { @listing().title }

// The search asks for this so often that it can't wait for a listing.
pub fn Part.price(self) -> Usd {
  claim result == @listing().price

  match self {
    :frame(it) => it.price
    :fork(it) => it.price
    :wheels(it) => it.price
    :tires(it) => it.price
    :brakes(it) => it.price
    :crankset(it) => it.price
    :cassette(it) => it.price
    :derailleur(it) => it.price
    :levers(it) => it.price
    :handlebar(it) => it.price
    :saddle(it) => it.price
    :extras(it) => it.price
  }
}

// Everything that the shop sells for this slot.
pub fn Slot.parts(self) -> List<Part> {
  claim every part: Part { result.has(part) == (part.slot() == self) }

  match self {
    :frame => Frame.all.map(it => Part.frame(it))
    :fork => Fork.all.map(it => Part.fork(it))
    :wheels => Wheels.all.map(it => Part.wheels(it))
    :tires => Tires.all.map(it => Part.tires(it))
    :brakes => Brakes.all.map(it => Part.brakes(it))
    :crankset => Crankset.all.map(it => Part.crankset(it))
    :cassette => Cassette.all.map(it => Part.cassette(it))
    :derailleur => Derailleur.all.map(it => Part.derailleur(it))
    :levers => Levers.all.map(it => Part.levers(it))
    :handlebar => Handlebar.all.map(it => Part.handlebar(it))
    :saddle => Saddle.all.map(it => Part.saddle(it))
    :extras => Extras.all.map(it => Part.extras(it))
  }
}
