// Plants that several modules' tests share.
import ./plant { Plant }
import ./timing { Timing }

pub const hospital_file: Str = embed "../examples/district-hospital.json"

pub fn hospital() -> Plant {
  plant.parse(hospital_file) catch _ { panic("the example is valid") }
}

// The example's file, with one piece of its text changed.
pub fn hospital_file_with(piece: Str, replacement: Str) -> Text {
  require hospital_file.count(piece) == 1

  hospital_file.replace(piece, replacement)
}

// The example with only three cells, which is quick to solve, and a floor that they can reach.
pub fn coarse_hospital() -> Plant {
  var coarse = hospital()
  coarse.beds.cells = 3
  coarse.need.purity_percent = 74
  coarse
}

// Granules that hold little argon, so that it builds up in the product when the draw is small.
pub fn argon_hospital() -> Plant {
  var spoiled = hospital()
  spoiled.controller.timing = Timing { vent: 70, purge: 20, equalize: 16 }
  for edit point in spoiled.granules.argon.uptake { point.mol_per_kg /= 4.0 }
  spoiled.need.purity_percent = 90
  spoiled
}

// Its cycle is too short to move a measurable amount of gas, so no draw ever settles.
pub fn restless_hospital() -> Plant {
  var restless = coarse_hospital()
  restless.beds.cells = 1
  restless.compressor.free_air_l_per_min = 1.0
  restless.receiver.litres = 10_000_000.0
  restless.controller.tick_seconds = 0.0001
  restless.controller.timing = Timing { vent: 1, purge: 0, equalize: 8 }
  restless
}

// A trickle from a vast receiver doesn't settle, though the larger draws do.
pub fn trickle_hospital() -> Plant {
  var trickle = coarse_hospital()
  trickle.receiver.litres = 10_000_000.0
  trickle.need = plant.Need { l_per_min: 0.1, purity_percent: 30, bar_gauge: 0.0 }
  trickle
}
