// Plants that several modules' tests share.
import ./plant { Calibration, Flow, Pair, Percent, Plant, Reading }
import ./timing { Timing }

pub const hospital_file: Str = embed "../examples/district-hospital.json"

pub fn hospital() -> Plant {
  plant.parse(hospital_file) catch _ { panic("the example is valid") }
}

// The example's file, with one piece of its text changed.
pub fn hospital_file_with(piece: Str, replacement: Str) -> Text {
  require hospital_file.count(piece) == 1

  hospital_file.replace(piece, replacement)
}

// The example with only three cells, which is quick to solve, and a floor that they can reach.
pub fn coarse_hospital() -> Plant {
  var coarse = hospital()
  coarse.beds.cells = 3
  coarse.need.purity_percent = 74
  coarse
}

// Granules that hold little argon, so that it builds up in the product when the draw is small.
pub fn argon_hospital() -> Plant {
  var spoiled = hospital()
  spoiled.controller.timing = Timing { vent: 70, purge: 20, equalize: 16 }
  for edit point in spoiled.granules.argon.uptake { point.mol_per_kg /= 4.0 }
  spoiled.need.purity_percent = 90
  spoiled
}

// Its purity falls from 91.2% at a trickle to 89.85% at 120 L/min, and then argon is flushed out,
// so that it has a second peak of 89.98% at 280 L/min.
pub fn two_peak_hospital() -> Plant {
  var peaks = hospital()
  peaks.need = plant.Need { l_per_min: 20, purity_percent: 90, bar_gauge: 2.9 }
  peaks.site = plant.Site { air_bar: 0.89, celsius: 18.0 }
  peaks.beds = plant.Beds { litres: 330.0, granules_kg: 230.0, void_fraction: 0.5, cells: 8 }
  peaks.granules.nitrogen.rate_per_second = 1.6
  peaks.granules.argon.rate_per_second = 1.2
  for edit point in peaks.granules.nitrogen.uptake { point.mol_per_kg *= 1.5 }
  for edit point in peaks.granules.oxygen.uptake { point.mol_per_kg *= 1.15 }
  for edit point in peaks.granules.argon.uptake { point.mol_per_kg *= 0.57 }
  peaks.valves = plant.Valves { product_kv: 7.0, purge_kv: 2.7, equalize_kv: 14.0, vent_kv: 125.0 }
  peaks.controller.timing = Timing { vent: 70, purge: 27, equalize: 6 }
  peaks
}

// Its purity is under the floor from 64.4 L/min to about 77, and then over it again until the
// pressure gives out above 101.
pub fn two_band_hospital() -> Plant {
  var bands = hospital()
  bands.need = plant.Need { l_per_min: 110, purity_percent: 84.15, bar_gauge: 3.62 }
  bands.beds.cells = 8
  bands.granules.oxygen.rate_per_second = 0.6
  for edit point in bands.granules.argon.uptake { point.mol_per_kg /= 4.0 }
  bands.valves.purge_kv = 4.0
  bands.receiver.litres = 1560.0
  bands.aging.years = []
  bands
}

// Its cycle is too short to move a measurable amount of gas, so no draw ever settles.
pub fn restless_hospital() -> Plant {
  var restless = coarse_hospital()
  restless.beds.cells = 1
  restless.compressor.free_air_l_per_min = 1.0
  restless.receiver.litres = 10_000_000.0
  restless.controller.tick_seconds = 0.0001
  restless.controller.timing = Timing { vent: 1, purge: 0, equalize: 8 }
  restless
}

// A trickle from a vast receiver doesn't settle, though the larger draws do.
pub fn trickle_hospital() -> Plant {
  var trickle = coarse_hospital()
  trickle.receiver.litres = 10_000_000.0
  trickle.need = plant.Need { l_per_min: 0.1, purity_percent: 30, bar_gauge: 0.0 }
  trickle
}

// A small plant in the cold hills. It shares no hardware number with the example, and its gases
// share none with each other, so a field that's ignored or mixed up shows.
pub fn hill_hospital() -> Plant {
  var hill = hospital()
  hill.need = plant.Need { l_per_min: 100, purity_percent: 50, bar_gauge: 2.0 }
  hill.site = plant.Site { air_bar: 0.66, celsius: -15.0 }
  hill.beds = plant.Beds { litres: 200.0, granules_kg: 110.0, void_fraction: 0.45, cells: 3 }
  hill.granules.nitrogen.rate_per_second = 0.7
  hill.granules.oxygen.rate_per_second = 1.5
  hill.granules.argon.rate_per_second = 0.1
  for edit point in hill.granules.argon.uptake { point.mol_per_kg *= 0.7 }
  hill.compressor = plant.Compressor { free_air_l_per_min: 7000.0, max_bar_gauge: 4.0 }
  hill.valves = plant.Valves { product_kv: 3.0, purge_kv: 1.2, equalize_kv: 4.0, vent_kv: 25.0 }
  hill.receiver.litres = 150.0
  hill.controller.tick_seconds = 0.4
  hill.controller.timing = Timing { vent: 55, purge: 25, equalize: 30 }
  hill
}

// A reading at the example's own timing.
pub fn reading(l_per_min: Flow, purity_percent: Percent, bar_gauge: plant.Bar) -> Reading {
  Reading { timing: hospital().controller.timing, l_per_min, purity_percent, bar_gauge }
}

// The example with readings and no ages. `least` and `most` are cells and working percentages.
pub fn calibrated_hospital(least: (Int, Int), most: (Int, Int), readings: List<Reading>) -> Plant {
  var measured = hospital()
  measured.aging.years = []
  measured.calibration = Calibration {
    least: Pair { cells: least.0, working_percent: least.1 },
    most: Pair { cells: most.0, working_percent: most.1 },
    readings,
  }

  measured
}
