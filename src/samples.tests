// Plants that several modules' tests share.
import ./plant { Plant }

pub const hospital_file: Str = embed "../examples/district-hospital.json"

pub fn hospital() -> Plant {
  plant.parse(hospital_file) catch _ { panic("the example is valid") }
}

// The example's file, with one piece of its text changed.
pub fn hospital_file_with(piece: Str, replacement: Str) -> Text {
  require hospital_file.count(piece) == 1

  hospital_file.replace(piece, replacement)
}

// The example with only three cells, which is quick to solve, and a floor that they can reach.
pub fn coarse_hospital() -> Plant {
  var coarse = hospital()
  coarse.beds.cells = 3
  coarse.need.purity_percent = 74
  coarse
}
