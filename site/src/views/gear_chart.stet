// Every gear by its speed, and a close-up of the one that the chain is in.
import icons { Icon }
import ../catalog/parts { Slot }
import ../drawing/bicycle { Bicycle }
import ../geometry/layout { Layout }
import ../geometry/shape { Shape }
import ../ride
import ../rules/build { Build }
import ../rules/gears { Gear, SpeedUnit }
import ./easing { gliding }

const close_up_slots: List<Slot> = [:frame, :crankset, :cassette, :derailleur]

pub view GearChart(bike: Build) {
  gear = ride.preferred_gear.nearest_on(bike)

  <section class="gears panel" aria-labelledby="gears-title">
    <header>
      <hgroup>
        <h2 id="gears-title">"Gear chart"</h2>
        <p class="muted">
          "From {speed(gears.lowest(bike), bike)} to {speed(gears.highest(bike), bike)} {ride.unit.label} "
          "at {ride.cadence} rpm, a range of {(gears.range(bike) * 100.0).to_fixed(0)}%."
        </p>
      </hgroup>
      <Pace/>
    </header>
    <div class="ladder" class.single={bike.crankset.rings.size == 1}>
      for ring in bike.crankset.rings.reversed() { <Rung bike={bike} ring={ring} engaged={gear}/> }
    </div>
    <p class="key muted">
      "Each circle is a rear cog, with its teeth inside and its speed in {ride.unit.label}."
      <span>" Pick one to shift."</span>
    </p>
    <div class="engaged">
      <CloseUp bike={bike} gear={gear}/>
      <GearReadout bike={bike} gear={gear}/>
    </div>
  </section>
}

fn speed(gear: Gear, bike: Build) -> Text { gear.speed(bike, ride.cadence, ride.unit).to_fixed(1) }

view Pace() {
  <div class="pace">
    <label>
      "Cadence"
      <input
        type="range"
        min="50"
        max="120"
        step="5"
        value={ride.cadence}
        on.input={ride.set_cadence(value)}
      />
    </label>
    <div class="segmented" role="group" aria-label="Unit of speed">
      for unit in SpeedUnit.all {
        <button aria-pressed={unit == ride.unit} on.click={ride.set_unit(unit)}>
          {unit.label}
        </button>
      }
    </div>
  </div>
}

view Rung(bike: Build, ring: Int, engaged: Gear) {
  <div class="rung">
    <h3>"{ring} ring"</h3>
    <div class="track">
      for place, cog in bike.cassette.cogs.reversed() key place {
        gear = Gear { ring, cog }
        <button
          class="gear plain"
          style.--along="{gear.position(bike) * 100.0}%"
          aria-label="{ring} × {cog}, {speed(gear, bike)} {ride.unit.label}"
          aria-pressed={gear == engaged}
          on.click={ride.shift_to(gear)}
        >
          <b>{cog}</b>
          <small>{speed(gear, bike)}</small>
        </button>
      }
    </div>
  </div>
}

view CloseUp(bike: Build, gear: Gear) {
  live eased = gliding(Shape(bike, gear))
  live layout = Layout(@eased.shape)

  <svg
    class="close-up"
    viewBox="{@layout.rear_axle.x - 150.0} {@layout.rear_axle.y - 150.0} 850 420"
    role="img"
    aria-label="The chain in {gear.ring} × {gear.cog}"
  >
    <Bicycle build={bike} layout={@layout} moved={ride.moved} slots={close_up_slots}/>
  </svg>
}

view GearReadout(bike: Build, gear: Gear) {
  <div class="readout">
    <dl>
      <dt>"Gear"</dt><dd>"{gear.ring} × {gear.cog}"</dd>
      <dt>"Ratio"</dt><dd>{gear.ratio().to_fixed(2)}</dd>
      <dt>"One turn of the pedals"</dt><dd>"{gear.meters_per_turn(bike).to_fixed(2)} m"</dd>
      <dt>"Speed"</dt><dd>"{speed(gear, bike)} {ride.unit.label}"</dd>
      <dt>"Slack taken up"</dt><dd>"{gear.slack(bike)} of {bike.derailleur.capacity} teeth"</dd>
    </dl>
    <PedalButton/>
  </div>
}

pub view PedalButton() {
  <button class="pedal small" on.click={ride.toggle_pedaling()}>
    if ride.is_pedaling {
      <Icon name={icons.pause}/>"Stop"
    } else {
      <Icon name={icons.play}/>"Pedal"
    }
  </button>
}
