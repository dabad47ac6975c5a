// What can be wrong with a build: two of its parts clash, or it misses a need.
import ../catalog/parts { Slot }
import ./build { Build }
import ./fit { Rule, broken_rules, is_compatible }
import ./needs { Need, Needs }
import ./swaps_spec

pub type Fault = clash(Rule) | miss(Need)

// All the parts that it depends on, so only swapping one of them can mend it.
pub fn Fault.slots(self) -> [Slot] {
  match self {
    :clash(rule) => rule.slots
    :miss(need) => need.slots
  }
}

pub fn Fault.is_in(self, build: Build, wanted: Needs) -> Bool {
  match self {
    :clash(rule) => not rule.holds(build)
    :miss(need) => not wanted.is_met(need, build)
  }
}

pub fn faults_in(build: Build, wanted: Needs) -> List<Fault> {
  claim every fault in result { fault.is_in(build, wanted) }
  claim result.is_empty() == (is_compatible(build) and wanted.are_met_by(build))

  broken_rules(build).map(rule => Fault.clash(rule))
    + wanted.missed_by(build).map(need => Fault.miss(need))
}

pub proof fn stays_faulty(fault: Fault, build: Build, goal: Build, wanted: Needs) {
  require fault.is_in(build, wanted) and goal.agrees_with(build, fault.slots())
  claim not (is_compatible(goal) and wanted.are_met_by(goal))

  if fault is :clash(rule) { swaps_spec.stays_broken(rule, build, goal) }
}
