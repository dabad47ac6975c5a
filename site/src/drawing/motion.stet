import ../geometry/chain { Engagement }

// How far things have moved. The cranks and the wheels are in degrees, and the chain in
// millimeters.
pub data Motion { cranks: F64 = 25.0, wheels: F64 = 0.0, chain: F64 = 0.0 }

pub fn Motion.pedaled(self, turns: F64, gear: Engagement) -> Motion {
  Motion {
    cranks: (@cranks + turns * 360.0).floor_mod(360.0),
    wheels: (@wheels + turns * 360.0 * gear.ring / gear.cog).floor_mod(360.0),
    chain: (@chain + turns * gear.ring * chain.link_length).floor_mod(chain.link_length),
  }
}

test "the wheels turn as much faster than the cranks as the gear says" {
  gear = Engagement { ring: 48.0, cog: 16.0, slack: 0.0, capacity: 40.0, cage: 80.0 }
  moved = Motion { cranks: 0.0 }.pedaled(0.25, gear)
  expect (moved.cranks, moved.wheels) == (90.0, 270.0)
}
