// The rules and the catalog, in a customer's words.
import ../catalog/parts { Part }
import ../catalog/standards { Usd }
import ./build { Build }
import ./code { CodeError }
import ./faults { Fault }
import ./fit { Room, Rule }
import ./gears
import ./needs { Need, Needs }
import ./sheet
import ./swaps { Swap }

pub fn dollars(amount: Usd) -> Text {
  require amount >= 0.00

  // Nothing is rounded, so the prices that are shown add up just as the real ones do.
  spec dimes = signed_decimal(amount.units / 10 % 10)
  spec cents = signed_decimal(amount.units % 10)
  claim result.bytes == ['$'] + decimal_with_commas(amount.units / 100) + ['.'] + dimes + cents

  "${(amount.units / 100).with_commas()}.{(amount.units % 100).zero_pad(2)}"
}

pub fn price_change(change: Usd) -> Text {
  if change == 0.00 { return "same price" }
  if change > 0.00 { "+{dollars(change)}" } else { "\u{2212}{dollars(change.abs())}" }
}

pub fn kilograms(grams: Int) -> Text { "{(F64(grams) / 1000.0).to_fixed(2)} kg" }

// A length, with a third decimal if it takes that to tell it from `other`.
fn meters_beside(length: F64, other: F64) -> Text {
  "{length.to_fixed(if length.to_fixed(2) == other.to_fixed(2) { 3 } else { 2 })} m"
}

// The lowest and the highest gear, where they change by as much as a millimeter.
pub fn gear_changes(before: Build, after: Build) -> List<Text> {
  ends = [
    ("Lowest", gears.lowest_meters(before), gears.lowest_meters(after)),
    ("Highest", gears.highest_meters(before), gears.highest_meters(after)),
  ]

  ends.filter_map(((end, was, now)) => {
    (from, to) = (meters_beside(was, now), meters_beside(now, was))
    if from == to { none } else { "{end} gear: {from} → {to}" }
  })
}

// How `build` stands against a need, in figures. It's none if that need isn't set.
pub fn standing(need: Need, wanted: Needs, build: Build) -> Text? {
  match need {
    :budget => against_budget(sheet.total(build), try wanted.budget)
    :hills => against_hills(gears.lowest_meters(build), try wanted.hills.max_meters)
  }
}

fn against_budget(total: Usd, budget: Usd) -> Text {
  if total == budget { return "It costs exactly {dollars(budget)}." }

  side = if total > budget { "over" } else { "under" }
  "It's {dollars((total - budget).abs())} {side} {dollars(budget)}."
}

fn against_hills(lowest: F64, limit: F64) -> Text {
  length = if lowest > limit { meters_beside(lowest, limit) } else { "{lowest.to_fixed(2)} m" }
  "The lowest gear goes {length} a turn, against {limit.to_fixed(2)} m at most."
}

pub fn budget_problem(kept: Usd?) -> Text {
  range = "from {dollars(needs.min_budget)} to {dollars(needs.max_budget)}"
  outcome = if kept is some(it) { "Yours is still {dollars(it)}." } else { "None is set." }
  "A budget is a sum {range}, written like 2600 or $2,600.50. {outcome}"
}

// Joins words as in "frame, fork and wheels".
pub fn listed(words: [Text]) -> Text {
  last = words.last() else return ""
  if words.size == 1 { last } else { "{words[..words.size - 1].join(", ")} and {last}" }
}

const units: List<Text> = ["mm", "m", "g", "teeth", "cogs", "ring", "rings"]

pub fn is_figure(word: Str) -> Bool { word.bytes.any(byte => byte.is_digit()) }

// The words of `text`, in which a figure and its unit, such as "36 mm", count as one.
pub fn words_with_units(text: Str) -> List<Text> {
  var words = List<Text>()
  for word in text.split(' ') {
    if words.last() is some(last) and belongs_after(last, word) {
      words[words.size - 1].add(" {word}")
    } else {
      words.push(word)
    }
  }

  words
}

fn belongs_after(before: Str, word: Str) -> Bool {
  if before.ends_with("±") { return true }

  bare = word.strip_suffix(".") else word.strip_suffix(",") else word
  before.bytes.last() is some('0'..='9') and (units.has(bare) or bare == "±")
}

// Says why a swap is made, given the build just before it.
pub fn reason(swap: Swap<Fault>, before: Build) -> Text {
  match swap.reason {
    :clash(rule) => clash(rule, before)
    :miss(:hills) => "It lowers the lowest gear, for your hills."
    :miss(:budget) => {
      saving = before.part(swap.part.slot()).price() - swap.part.price()
      "It saves {dollars(saving)}, for your budget."
    }
  }
}

// Says why `build` breaks the rule.
pub fn clash(rule: Rule, build: Build) -> Text {
  Build { frame, fork, wheels, tires, brakes, crankset, cassette, derailleur, levers, .. } = build

  match rule {
    :fork_length => "The fork is {fork.length} mm long, and the frame is built for {frame.fork_length} ± {fit.fork_tolerance} mm."
    :rear_axle =>
      "The rear wheel has a {wheels.rear.label}, and the frame takes a {frame.axle.label}."
    :front_axle =>
      "The front wheel has a {wheels.front.label}, and the fork takes a {fork.axle.label}."
    :tire_diameter => "The tires are {tires.rim.label}, and the rims are {wheels.rim.label}."
    :tire_width => "The tires are {tires.width} mm wide, and the rims take {wheels.min_tire} to {wheels.max_tire} mm."
    :frame_clearance => rubbing(build, "frame", fit.room_in_frame(build), frame.max_width)
    :fork_clearance => rubbing(build, "fork", fit.room_in_fork(build), fork.max_width)
    :pedal_clearance => low_cranks(build)
    :frame_brake => "These are {brakes.mount.label}, and the frame takes {frame.mount.label}."
    :fork_brake => "These are {brakes.mount.label}, and the fork takes {fork.mount.label}."
    :wheel_brake if wheels.is_disc => "The brakes grip the rim, and the wheels are made for discs."
    :wheel_brake => "The wheels have nowhere to bolt a brake disc."
    :brake_pull => "The brakes are {brakes.pull.label}, and the levers are {levers.pull.label}."
    :spindle => "The cranks are {crankset.spindle.label} width, and the frame takes {frame.spindle.label} width."
    :freehub => "The cassette needs a {cassette.freehub.label} freehub, and the wheels have a {wheels.freehub.label} one."
    :derailleur_speeds =>
      "The cassette has {cassette.speeds()} cogs, and the derailleur shifts {derailleur.speeds}."
    :largest_cog => "The largest cog has {cassette.largest()} teeth, and the derailleur reaches {derailleur.max_cog}."
    :chain_slack => "The gears leave {fit.slack(build)} teeth of slack chain, and the derailleur takes up {derailleur.capacity}."
    :derailleur_clearance => "On tires this small, the derailleur would hang within {fit.min_derailleur_height} mm of the road."
    :lever_speeds =>
      "The levers are {levers.speeds}-speed, and the derailleur is {derailleur.speeds}-speed."
    :lever_rings =>
      "The crankset has {crankset.rings.size} rings, and the levers work only {levers.max_rings}."
    :lever_clamp =>
      "The levers fit a {levers.clamp.label} bar, and this is a {build.handlebar.clamp.label} bar."
    :frame_eyelets => "The frame has no eyelets for fenders or a rack."
    :fork_eyelets => "The fork has no eyelets for a fender."
    :basket_room => "A drop bar leaves no room for the basket."
  }
}

fn rubbing(build: Build, place: Str, room: Room, max_width: Int) -> Text {
  subject = if build.extras.has_fenders { "The tires and fenders" } else { "The tires" }
  match room.rub() {
    :too_wide =>
      "{subject} need {max_width - room.beside} mm of width, and the {place} clears {max_width} mm."
    :too_tall => "{subject} stand {-room.above} mm too tall for the {place}."
  }
}

fn low_cranks(build: Build) -> Text {
  heights = "hold the cranks {fit.bracket_height(build)} mm up, and the pedals need {fit.min_bracket_height} mm to clear the road."
  shortfall = fit.fork_shortfall(build)
  if shortfall == 0 { return "These tires {heights}" }

  "With a fork that's {shortfall} mm shorter than the frame is built for, these tires {heights}"
}

// What a customer needs to know about a part, in order to see what it fits.
pub fn features(part: Part) -> Text {
  match part {
    :frame(it) =>
      "{it.axle.label} · tires to {it.max_width} mm · {it.mount.label}{eyelets(it.has_eyelets)}"
    :fork(it) => "{it.length} mm · {it.axle.label} · tires to {it.max_width} mm · {it.mount.label}{eyelets(it.has_eyelets)}"
    :wheels(it) => "{it.rim.label} · {it.rear.label} · tires {it.min_tire}–{it.max_tire} mm · {if it.is_disc { "disc" } else { "rim" }} brakes · {it.freehub.label} freehub"
    :tires(it) =>
      "{it.rim.label} × {it.width} mm · {it.tread.name} tread · {it.sidewall.name} walls"
    :brakes(it) => "A pair of {it.pull.label} {it.mount.label}"
    :crankset(it) => "{it.rings.size.with_noun("ring", "rings")} · {it.spindle.label} width"
    :cassette(it) => "{it.speeds()}-speed · {it.freehub.label} freehub"
    :derailleur(it) => "{it.speeds}-speed · takes up {it.capacity} teeth · cogs to {it.max_cog}"
    :levers(it) => "For a {it.clamp.label} bar and {it.pull.label} brakes"
    :handlebar(it) => "A {it.clamp.label} bar, {it.summary}"
    :saddle(it) => it.summary
    :extras(it) => it.summary
  }
}

fn eyelets(has_eyelets: Bool) -> Str {
  if has_eyelets { " · eyelets" } else { "" }
}

pub table code_problem(error: CodeError) -> Text {
  :strange_symbol     => "A code has only letters and digits, and never 0, 1, I, L or O."
  :wrong_length(size) => "A code has {code.symbol_count} letters and digits, and this has {size}."
  :mistyped           => "Something in that code is mistyped. Check it again."
  :unknown_part       => "That code names a part that isn't in this catalog."
  :parts_clash(build) => "That code names parts that don't fit together. {all_clashes(build)}"
}

fn all_clashes(build: Build) -> Text {
  fit.broken_rules(build).map(rule => clash(rule, build)).join(" ")
}

// Why a save that has this code can't be opened. Nobody typed it, so it can't have been mistyped.
pub fn save_problem(written: Str) -> Text {
  _ = code.decode(written) catch error {
    if error is :unknown_part | :parts_clash(_) { return code_problem(error) }
  }

  "It was damaged."
}
