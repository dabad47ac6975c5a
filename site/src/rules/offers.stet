// Picks, from all the ways to admit a part, the few that are worth showing.
import ../catalog/parts { Slot }
import ./build { Build }
import ./faults { Fault }
import ./fit { is_compatible }
import ./needs { Needs }
import ./reasons
import ./search
import ./search_spec { remoteness, would_do }
import ./sheet
import ./swaps { Chain, Guess, shortest_chains }
import ./swaps_spec { distance, is_sound }

// How many more swaps than the fewest an offer may take in order to keep a part.
const max_detour = 2

pub type Merit = closest | cheapest | keeps(Slot) | meets_needs
pub data Offer { merit: Merit, chain: Chain<Fault> }

// A chain that's going to be offered, as the search found it.
data Pick { merit: Merit, chain: Chain<Guess> }

// Up to three different ways to mend `build`, of which the first has the fewest swaps.
pub fn offers_for(build: Build, held: [Slot]) -> List<Offer> {
  claim every offer in result { is_sound(offer.chain, build, held) }
  claim every goal: Build {
    if is_compatible(goal) and goal.agrees_with(build, held) {
      not result.is_empty() and result[0].chain.swaps.size <= distance(build, goal)
    }
  }

  shortest = shortest_chains(build, held)
  closest = closest_of(shortest, build) else return []
  var picks: List<Pick> = [Pick { merit: :closest, chain: closest }]

  if cheaper_than(closest, shortest) is some(chain) { picks.push(Pick { merit: :cheapest, chain }) }

  if another_way(picks, build, held) is some(pick) { picks.push(pick) }

  // This comes last, since it can reorder swaps, and the first pick's order decides which part
  // another keeps.
  picks.map(pick => Offer { merit: pick.merit, chain: reasons.explained(pick.chain, build) })
}

// The way to mend `build` and meet the needs that leaves it most as it is.
pub fn offer_for_needs(build: Build, held: [Slot], wanted: Needs) -> Offer? {
  claim if result is some(offer) {
    is_sound(offer.chain, build, held) and wanted.are_met_by(offer.chain.outcome)
  }

  claim every goal: Build {
    if would_do(goal, build, held, wanted) {
      result is some(offer) and remoteness(offer.chain.outcome, build) <= remoteness(goal, build)
    }
  }

  outcome = try search.nearest(build, held, wanted)
  swaps = reasons.swaps_toward(outcome, build, wanted)
  Offer { merit: :meets_needs, chain: Chain { swaps, outcome } }
}

// Replacing like with like is judged by price. A new frame is a new bicycle, so that comes last.
fn closest_of(chains: [Chain<Guess>], build: Build) -> Chain<Guess>? {
  claim if result is some(chain) { chains.has(chain) } else { chains.is_empty() }

  chains.min_by(chain => (chain.outcome.frame != build.frame, price_drift(chain, build)))
}

fn price_drift(chain: Chain<Guess>, build: Build) -> Int {
  chain.swaps.sum(swap => (swap.part.price() - build.part(swap.part.slot()).price()).abs().units)
}

fn cheaper_than(rival: Chain<Guess>, chains: [Chain<Guess>]) -> Chain<Guess>? {
  claim if result is some(chain) { chains.has(chain) }

  cheapest = try chains.min_by(chain => sheet.total(chain.outcome))
  if sheet.total(cheapest.outcome) < sheet.total(rival.outcome) { cheapest } else { none }
}

// A pick that keeps a part which all of these would replace.
fn another_way(picks: [Pick], build: Build, held: [Slot]) -> Pick? {
  claim if result is some(pick) { is_sound(pick.chain, build, held) }

  first = (try picks.first()).chain
  for swap in first.swaps {
    slot = swap.part.slot()
    if picks.any(pick => pick.chain.outcome.has(build.part(slot))) { continue }

    chain = closest_of(shortest_chains(build, held + [slot]), build) else continue
    if chain.swaps.size <= first.swaps.size + max_detour {
      return Pick { merit: :keeps(slot), chain }
    }
  }

  none
}
