// The shop's ready-made bicycles, one for each frame, which a customer can start from.
import ../catalog/finishing { FrameSize }
import ../catalog/parts { Slot }
import ./build { Build }
import ./fit { Bike }
import ./sheet

pub table Starter | title: Str        | bike: Bike {
  gravel          | "Gravel explorer" | gravel_explorer
  racer           | "Road racer"      | road_racer
  classic         | "Sunday classic"  | sunday_classic
  tourer          | "World tourer"    | world_tourer
  town            | "Town bike"       | town_bike
  trail           | "Trail bike"      | trail_bike
  snow            | "Snow bike"       | snow_bike
  mini            | "Pocket rocket"   | pocket_rocket
}

// The bicycle as it comes for a customer, who may not have a size yet.
pub fn Starter.in_size(self, size: FrameSize?) -> Bike {
  claim if size is some(mine) { result.size == mine } else { result == @bike }

  // Keeping a size never changes a part, the paint or the total.
  claim every slot: Slot { result.part(slot) == @bike.part(slot) }
  claim result.paint == @bike.paint and sheet.total(result) == sheet.total(@bike)

  Build { ..@bike, size: size else @bike.size }
}

const gravel_explorer = Build {
  frame: :plover,
  fork: :gravel,
  wheels: :all_road,
  tires: :gravel_40,
  brakes: :hydro_160,
  crankset: :adventure,
  cassette: :eleven_34,
  derailleur: :eleven_medium,
  levers: :drop_eleven_hydro,
  handlebar: :gravel,
  saddle: :all_day,
  extras: :bare,
  size: :medium,
  paint: :lagoon,
}

const road_racer = Build {
  frame: :swift,
  fork: :aero,
  wheels: :carbon_60,
  tires: :race_25,
  brakes: :hydro_160,
  crankset: :race,
  cassette: :twelve_30,
  derailleur: :twelve_short,
  levers: :drop_twelve_hydro,
  handlebar: :race,
  saddle: :race,
  extras: :bare,
  size: :medium,
  paint: :tomato,
}

const sunday_classic = Build {
  frame: :linnet,
  fork: :lugged,
  wheels: :polished,
  tires: :road_28,
  brakes: :caliper,
  crankset: :compact,
  cassette: :eleven_28,
  derailleur: :eleven_short,
  levers: :drop_eleven,
  handlebar: :race,
  saddle: :leather,
  extras: :bare,
  size: :medium,
  paint: :seafoam,
}

const world_tourer = Build {
  frame: :albatross,
  fork: :touring,
  wheels: :expedition,
  tires: :gravel_40,
  brakes: :cable_disc,
  crankset: :triple,
  cassette: :nine_34,
  derailleur: :nine_long,
  levers: :drop_nine,
  handlebar: :gravel,
  saddle: :leather,
  extras: :touring,
  size: :medium,
  paint: :moss,
}

const town_bike = Build {
  frame: :dove,
  fork: :town,
  wheels: :polished,
  tires: :town_38,
  brakes: :v_brake,
  crankset: :single_40,
  cassette: :nine_34,
  derailleur: :nine_short,
  levers: :flat_nine,
  handlebar: :swept,
  saddle: :sprung,
  extras: :market,
  size: :medium,
  paint: :blossom,
}

const trail_bike = Build {
  frame: :shrike,
  fork: :trail_140,
  wheels: :trail,
  tires: :trail_64,
  brakes: :hydro_200,
  crankset: :trail,
  cassette: :twelve_52,
  derailleur: :twelve_long,
  levers: :flat_twelve_hydro,
  handlebar: :riser,
  saddle: :all_day,
  extras: :bare,
  size: :medium,
  paint: :marigold,
}

const snow_bike = Build {
  frame: :ptarmigan,
  fork: :fat,
  wheels: :fat,
  tires: :fat_120,
  brakes: :hydro_160,
  crankset: :fat,
  cassette: :twelve_50,
  derailleur: :twelve_long,
  levers: :flat_twelve_hydro,
  handlebar: :riser,
  saddle: :all_day,
  extras: :bikepacking,
  size: :medium,
  paint: :cobalt,
}

const pocket_rocket = Build {
  frame: :wren,
  fork: :mini,
  wheels: :mini,
  tires: :mini_35,
  brakes: :cable_disc,
  crankset: :single_52,
  cassette: :eleven_28,
  derailleur: :eleven_short,
  levers: :flat_eleven,
  handlebar: :flat,
  saddle: :all_day,
  extras: :bare,
  size: :medium,
  paint: :plum,
}
