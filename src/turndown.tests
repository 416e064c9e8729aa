import ./plant { Plant }
import ./rig { Rig }
import ./samples

fn turndown_of(plant: Plant) -> Turndown {
  of(supply.assess(Rig.of(plant), plant.need, plant.controller.timing))
}

test smaller_draws {
  50  => [0.1, 5, 10, 15, 20, 25, 30, 35, 40, 45]
  0.3 => [0.1, 0.2]
  0.1 => []
}

test "a plant that's purer at smaller draws has no dip" {
  expect turndown_of(samples.coarse_hospital()) == Turndown {}
}

test "a dip between two peaks is found, though the smallest draw passes" {
  var hospital = samples.two_peak_hospital()
  hospital.need.l_per_min = 280
  hospital.need.purity_percent = 89.9
  expect turndown_of(hospital).worst is some(dip)
    and dip.flow == 140
    and dip.purity.is_near(0.8985, 0.0001)
}
