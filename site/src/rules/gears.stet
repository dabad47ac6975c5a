// What each gear does on the road, and to the chain.
import math
import ./build { Build }

// The teeth on the front and the rear sprocket.
pub data Gear { ring: Int, cog: Int }

pub const cruising = Gear { ring: 50, cog: 19 }

pub table SpeedUnit | label: Str | meters: F64 {
  kmh               | "km/h"     | 1000.0
  mph               | "mph"      | 1609.344
}

pub fn count(build: Build) -> Int { build.crankset.rings.size * build.cassette.speeds() }

pub fn lowest(build: Build) -> Gear {
  Gear { ring: build.crankset.smallest(), cog: build.cassette.largest() }
}

pub fn highest(build: Build) -> Gear {
  Gear { ring: build.crankset.largest(), cog: build.cassette.smallest() }
}

// The gear that leaves the most chain over.
pub fn slackest(build: Build) -> Gear {
  Gear { ring: build.crankset.smallest(), cog: build.cassette.smallest() }
}

// The build's gear that's most like this one, which may be from other sprockets.
pub fn Gear.nearest_on(self, build: Build) -> Gear {
  Gear { ring: nearest(build.crankset.rings, @ring), cog: nearest(build.cassette.cogs, @cog) }
}

fn nearest(sprockets: [Int], teeth: Int) -> Int {
  sprockets.min_by(it => (it - teeth).abs()) else panic("the catalog has a part with no sprockets")
}

// How many times the wheel turns for one turn of the pedals.
pub fn Gear.ratio(self) -> F64 { F64(@ring) / F64(@cog) }

pub fn Gear.meters_per_turn(self, build: Build) -> F64 {
  @ratio() * 2.0 * math.pi * F64(build.tires.radius()) / 1000.0
}

pub fn lowest_meters(build: Build) -> F64 { lowest(build).meters_per_turn(build) }
pub fn highest_meters(build: Build) -> F64 { highest(build).meters_per_turn(build) }

// `cadence` is in turns of the pedals a minute.
pub fn Gear.speed(self, build: Build, cadence: Int, unit: SpeedUnit) -> F64 {
  @meters_per_turn(build) * F64(cadence) * 60.0 / unit.meters
}

// The teeth's worth of chain that's left over, since it's cut for the two largest sprockets.
pub fn Gear.slack(self, build: Build) -> Int {
  (build.crankset.largest() - @ring) + (build.cassette.largest() - @cog)
}

// Where the gear is on a chart, from 0 for the lowest to 1 for the highest. The scale is
// logarithmic, so that shifts which feel alike are equally far apart.
pub fn Gear.position(self, build: Build) -> F64 {
  (@ratio() / lowest(build).ratio()).ln() / range(build).ln()
}

// How many times as fast the highest gear is as the lowest.
pub fn range(build: Build) -> F64 { highest(build).ratio() / lowest(build).ratio() }
