// The test ride: which gear the bicycle is in, and how fast it's pedaled.
import ./drawing/motion { Motion }
import ./geometry/chain { Engagement }
import ./rules/gears { Gear, SpeedUnit }
import ./workshop

// At their real speed, the spokes would seem to stand still or turn backward.
const slow_motion = 0.3

pub var cadence = 85
pub var unit = SpeedUnit.kmh
pub var is_pedaling = false
pub var moved = Motion {}

// It stays as it is when the sprockets change, so use the nearest gear that a build has.
pub var preferred_gear = gears.cruising

pub fn shift_to(gear: Gear) { @preferred_gear = gear }
pub fn set_cadence(turns_a_minute: Int) { @cadence = turns_a_minute }
pub fn set_unit(chosen: SpeedUnit) { @unit = chosen }
pub fn toggle_pedaling() { @is_pedaling = not @is_pedaling }

task pedal {
  run while @is_pedaling

  var last_frame = await Window.next_frame()
  loop {
    now = await Window.next_frame()
    turns = (now - last_frame) / 60_000.0 * F64(@cadence) * slow_motion
    last_frame = now
    @moved =
      @moved.pedaled(turns, Engagement(workshop.shown, @preferred_gear.nearest_on(workshop.shown)))
  }
}
