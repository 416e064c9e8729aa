import ./plant { Plant }
import ./samples

fn with_demand(take plant: Plant, demand: Flow) -> Supply {
  plant.need.l_per_min = demand
  assess(Rig.of(plant), plant.need, plant.controller.timing)
}

test "more demand only adds to the shortfall" {
  most = with_demand(samples.coarse_hospital(), 500).capacity.flow()
  extra = each(Flow(0), Flow.units(1), Flow(9000))
  supply = with_demand(samples.coarse_hospital(), most + extra)
  expect supply.shortfall == extra
  expect supply.running is some(running)
    and running.flow() == most
    and running.cycle.run.lowest_purity >= 0.74
}

test "a demand within reach gets a cycle of its own" {
  supply = with_demand(samples.coarse_hospital(), 100)
  expect supply.shortfall == 0
  expect supply.running is some(running)
    and running.flow() == 100
    and running.cycle.run.lowest_purity > 0.76
}

test "a demand so small that argon spoils it is met from a larger draw" {
  supply = with_demand(samples.argon_hospital(), 10)
  expect supply.shortfall == 0
  expect supply.running is some(running) and running.flow() == supply.capacity.flow()
}

test "with no quote, all of the demand is short" {
  var hospital = samples.coarse_hospital()
  hospital.need.purity_percent = 99
  supply = with_demand(hospital, 500)
  expect supply.shortfall == 500 and supply.running is none
}

test "a plant whose second peak of purity fails is still quoted for the draws below it" {
  demand = each(Flow(20), Flow(500))
  supply = with_demand(samples.two_peak_hospital(), demand)
  expect 75 < supply.capacity.flow() < 85
  expect (supply.shortfall == 0) == (demand == 20)
}

test "a demand on a second peak of purity is met, though the draws just below it fail" {
  var hospital = samples.hospital()
  hospital.beds.cells = 8
  hospital.valves.purge_kv = 4.0
  hospital.granules.oxygen.rate_per_second = 0.6
  for edit point in hospital.granules.argon.uptake { point.mol_per_kg /= 4.0 }
  hospital.need = Need { l_per_min: 90, purity_percent: 84.15, bar_gauge: 2.0 }
  supply = with_demand(hospital, 90)
  expect supply.running is some(running) and running.flow() == 90
  expect 103 < supply.capacity.flow() < 120
}

test "so is a demand in a band that's too narrow to be found otherwise" {
  var hospital = samples.two_band_hospital()
  hospital.need = Need { l_per_min: 81.5, purity_percent: 84.17, bar_gauge: 3.649 }
  expect with_demand(hospital, 110).capacity.flow() < 65
  expect with_demand(hospital, 81.5).running is some(running) and running.flow() == 81.5
}
