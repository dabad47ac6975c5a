// What makes a bicycle compatible. Every length is in millimeters.
import ../catalog/parts { Slot }
import ./build { Build }

pub const fender_room = 10
pub const fork_tolerance = 25
pub const min_bracket_height = 260
pub const min_derailleur_height = 25

// What a derailleur adds below the cassette, apart from its cage.
const derailleur_body = 66

// `slots` are all the parts that the rule looks at, so only swapping one of them can mend it.
pub table Rule         | slots: [Slot] {
  fork_length          | [:frame, :fork]
  rear_axle            | [:frame, :wheels]
  front_axle           | [:fork, :wheels]
  tire_diameter        | [:wheels, :tires]
  tire_width           | [:wheels, :tires]
  frame_clearance      | [:frame, :tires, :extras]
  fork_clearance       | [:fork, :tires, :extras]
  pedal_clearance      | [:frame, :fork, :tires]
  frame_brake          | [:frame, :brakes]
  fork_brake           | [:fork, :brakes]
  wheel_brake          | [:wheels, :brakes]
  brake_pull           | [:brakes, :levers]
  spindle              | [:frame, :crankset]
  freehub              | [:wheels, :cassette]
  derailleur_speeds    | [:cassette, :derailleur]
  largest_cog          | [:cassette, :derailleur]
  chain_slack          | [:crankset, :cassette, :derailleur]
  derailleur_clearance | [:tires, :cassette, :derailleur]
  lever_speeds         | [:derailleur, :levers]
  lever_rings          | [:crankset, :levers]
  lever_clamp          | [:levers, :handlebar]
  frame_eyelets        | [:frame, :extras]
  fork_eyelets         | [:fork, :extras]
  basket_room          | [:handlebar, :extras]
}

pub fn Rule.holds(self, build: Build) -> Bool {
  Build { frame, fork, wheels, tires, brakes, crankset, cassette, derailleur, levers, .. } = build

  match self {
    :fork_length => (fork.length - frame.fork_length).abs() <= fork_tolerance
    :rear_axle => frame.axle == wheels.rear
    :front_axle => fork.axle == wheels.front
    :tire_diameter => tires.rim == wheels.rim
    :tire_width => wheels.min_tire <= tires.width <= wheels.max_tire
    :frame_clearance => spare_in_frame(build) >= 0
    :fork_clearance => spare_in_fork(build) >= 0
    :pedal_clearance => bracket_height(build) >= min_bracket_height
    :frame_brake => brakes.mount == frame.mount
    :fork_brake => brakes.mount == fork.mount
    :wheel_brake => wheels.is_disc == (brakes.mount == :disc)
    :brake_pull => brakes.pull == levers.pull
    :spindle => crankset.spindle == frame.spindle
    :freehub => cassette.freehub == wheels.freehub
    :derailleur_speeds => derailleur.speeds == cassette.speeds()
    :largest_cog => cassette.largest() <= derailleur.max_cog
    :chain_slack => slack(build) <= derailleur.capacity
    :derailleur_clearance => derailleur_height(build) >= min_derailleur_height
    :lever_speeds => levers.speeds == derailleur.speeds
    :lever_rings => crankset.rings.size <= levers.max_rings
    :lever_clamp => levers.clamp == build.handlebar.clamp
    :frame_eyelets => frame.has_eyelets or not build.extras.needs_eyelets()
    :fork_eyelets => fork.has_eyelets or not build.extras.has_fenders
    :basket_room => build.handlebar.clamp == :flat or build.extras.luggage != :basket
  }
}

pub fn is_compatible(build: Build) -> Bool {
  claim result == every rule: Rule { rule.holds(build) }

  Rule.all.all(rule => rule.holds(build))
}

// A build whose parts all fit.
pub type Bike = Build where is_compatible(it)

pub fn broken_rules(build: Build) -> List<Rule> {
  claim every rule in result { not rule.holds(build) }
  claim result.is_empty() == is_compatible(build)

  Rule.all.filter(rule => not rule.holds(build))
}

// The teeth's worth of chain that comes loose between the largest sprockets and the smallest.
pub fn slack(build: Build) -> Int {
  Build { crankset, cassette, .. } = build
  (crankset.largest() - crankset.smallest()) + (cassette.largest() - cassette.smallest())
}

// How high the cranks' spindle is. A short fork lowers it by a third of the shortfall.
pub fn bracket_height(build: Build) -> Int {
  build.tires.radius() - build.frame.bracket_drop - fork_shortfall(build).ceil_div(3)
}

// How much shorter the fork is than the frame is built for. A longer fork earns nothing.
pub fn fork_shortfall(build: Build) -> Int { max(build.frame.fork_length - build.fork.length, 0) }

// How close the derailleur can hang to the road. A cog's radius is about 2 mm for each tooth.
pub fn derailleur_height(build: Build) -> Int {
  build.tires.radius() - 2 * build.cassette.largest() - derailleur_body - build.derailleur.cage
}

// What's left beside and above the tire. Either is negative if the tire rubs there.
pub data Room { beside: Int, above: Int }

fn Room.least(self) -> Int { min(@beside, @above) }

pub type Rub = too_wide | too_tall

// What's wrong with a tire that rubs. If it's both too wide and too tall, it's said to be too wide.
pub fn Room.rub(self) -> Rub {
  if @beside < 0 { :too_wide } else { :too_tall }
}

pub fn spare_in_frame(build: Build) -> Int { room_in_frame(build).least() }
pub fn spare_in_fork(build: Build) -> Int { room_in_fork(build).least() }

pub fn room_in_frame(build: Build) -> Room {
  room_left(build, build.frame.max_width, build.frame.max_radius)
}

pub fn room_in_fork(build: Build) -> Room {
  room_left(build, build.fork.max_width, build.fork.max_radius)
}

fn room_left(build: Build, max_width: Int, max_radius: Int) -> Room {
  fenders = if build.extras.has_fenders { fender_room } else { 0 }
  Room {
    beside: max_width - build.tires.width - fenders,
    above: max_radius - build.tires.radius() - fenders,
  }
}

// The rest is what must never happen to a rider. It's said from the catalog's own figures, with
// none of the helpers above, so that it can't share their mistakes.
pub proof fn wheels_bolt_on(bike: Bike) {
  claim bike.wheels.front == bike.fork.axle and bike.wheels.rear == bike.frame.axle
}

pub proof fn tires_never_rub(bike: Bike) {
  spec width = bike.tires.width + (if bike.extras.has_fenders { 10 } else { 0 })
  spec radius = bike.wheels.rim.radius + width
  claim width <= bike.frame.max_width and radius <= bike.frame.max_radius
  claim width <= bike.fork.max_width and radius <= bike.fork.max_radius
}

// The cranks are at least 260 mm up, even after a third of whatever the fork is short by.
pub proof fn pedals_clear_the_road(bike: Bike) {
  spec to_spare = bike.wheels.rim.radius + bike.tires.width - bike.frame.bracket_drop - 260
  claim to_spare >= 0
  claim 3 * to_spare >= bike.frame.fork_length - bike.fork.length
}

// Whichever gear the chain was cut for, the derailleur takes up what any other gear leaves over.
pub proof fn chain_never_sags(bike: Bike, ring: Int, cog: Int, other_ring: Int, other_cog: Int) {
  require bike.crankset.rings.has(ring) and bike.crankset.rings.has(other_ring)
  require bike.cassette.cogs.has(cog) and bike.cassette.cogs.has(other_cog)
  claim (ring + cog) - (other_ring + other_cog) <= bike.derailleur.capacity
}

pub proof fn brakes_can_stop_it(bike: Bike) {
  claim bike.brakes.mount == bike.frame.mount and bike.brakes.mount == bike.fork.mount
  claim (bike.brakes.rotor is not none) == bike.wheels.is_disc
  claim bike.levers.pull == bike.brakes.pull
}

pub proof fn tires_stay_on(bike: Bike) {
  claim bike.tires.rim == bike.wheels.rim
  claim bike.wheels.min_tire <= bike.tires.width <= bike.wheels.max_tire
}

pub proof fn every_gear_can_be_reached(bike: Bike) {
  claim every cog in bike.cassette.cogs { cog <= bike.derailleur.max_cog }
  claim bike.derailleur.speeds == bike.cassette.cogs.size
  claim bike.levers.speeds == bike.cassette.cogs.size
  claim bike.levers.max_rings >= bike.crankset.rings.size
}
