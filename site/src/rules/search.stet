// The search of the whole catalog for a bicycle that meets the needs.
import ../catalog/parts { Part, Slot }
import ../catalog/standards { Usd }
import ./build { Build }
import ./code
import ./faults { faults_in }
import ./needs { Hills, Needs }
import ./sheet

// The build that's most like `start`, of those that would do and leave `held` alone.
pub fn nearest(start: Build, held: [Slot], wanted: Needs) -> Build? {
  best_from(start, held, wanted, :near(start), none)
}

// The least that a bicycle for these hills can cost, if it has what `start` does in `held`.
pub fn least_total(start: Build, held: [Slot], hills: Hills) -> Usd? {
  sheet.total(try best_from(cheapened(start, held), held, Needs { hills }, :cheap, none))
}

type Aim = near(Build) | cheap

// The lower the better, from the left.
type Rank = (Bool, Bool, Bool, Int, Int, Int)

fn Aim.rank(self, build: Build) -> Rank {
  total = sheet.total(build).units
  :near(start) = self else return (false, false, false, 0, 0, total)

  (
    build.frame != start.frame,
    build.wheels.rim != start.wheels.rim,
    build.handlebar.clamp != start.handlebar.clamp,
    Slot.all.count(slot => build.part(slot) != start.part(slot)),
    Slot.all.sum(slot => (build.part(slot).price().units - start.part(slot).price().units).abs()),
    total,
  )
}

// The better of `best` and the best build that would do and has `build`'s parts in `settled`.
//
// Every other slot has the part that suits the aim best. So no swap can improve the rank, and the
// search stops as soon as a build has no faults, or ranks behind one that's been found.
fn best_from(build: Build, settled: [Slot], wanted: Needs, aim: Aim, best: Build?) -> Build? {
  if best is some(found) and aim.rank(found) < aim.rank(build) { return best }
  if not wanted.is_met(:budget, cheapened(build, settled)) { return best }

  // Starting with the fault that has the fewest ways out finds a dead end soonest.
  fault = faults_in(build, wanted).min_by(it => it.slots().count(slot => not settled.has(slot)))
    else return better(build, best, aim)
  way_out = fault.slots().first_where(it => not settled.has(it)) else return best

  // To find a rank that's hard to beat early on, the frame is settled before anything else, and
  // keeping a part is tried before swapping it.
  slot: Slot = if settled.has(:frame) { way_out } else { :frame }
  now_settled: List<Slot> = settled + [slot]
  var so_far = best_from(build, now_settled, wanted, aim, best)
  for part in slot.parts() {
    if not build.has(part) {
      so_far = best_from(build.with_part(part), now_settled, wanted, aim, so_far)
    }
  }

  so_far
}

// A tie goes by the codes, so that it doesn't depend on the order of the search.
fn better(build: Build, best: Build?, aim: Aim) -> Build {
  rival = best else return build
  if (aim.rank(build), code.encode(build)) < (aim.rank(rival), code.encode(rival)) {
    build
  } else {
    rival
  }
}

const cheapest_parts: List<Part> =
  Slot.all.filter_map(slot => slot.parts().min_by(part => part.price()))

// `build` with the cheapest part in each slot that isn't held, whether or not it fits.
fn cheapened(build: Build, held: [Slot]) -> Build {
  var cheap = build
  for part in cheapest_parts {
    if not held.has(part.slot()) { cheap = cheap.with_part(part) }
  }

  cheap
}
