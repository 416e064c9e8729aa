import ./plant { Plant }
import ./samples

fn capacity_of(plant: Plant) -> Capacity {
  find(Rig.of(plant), plant.need, plant.controller.timing)
}

fn passes(plant: Plant, flow: Flow) -> Bool {
  rig = Rig.of(plant)
  cycle =
    settle.settle(rig, plant.controller.timing, flow, State.cold(rig)) else panic("it settles")
  Quote.of(cycle, plant.need) is not none
}

test "the capacity is at the edge, whether purity or pressure sets it" {
  var hospital = samples.coarse_hospital()
  hospital.need.bar_gauge = each(4.2, 5.2)
  found = capacity_of(hospital)
  expect found.flow() > 100 and found.unsettled == 0
  expect passes(hospital, found.flow() - 0.2) and not passes(hospital, found.flow() + 0.3)
}

test "a higher floor leaves less output" {
  var hospital = samples.coarse_hospital()
  before = capacity_of(hospital).flow()
  hospital.need.purity_percent = 76
  expect 0 < capacity_of(hospital).flow() < before
}

test "a floor out of reach gets no quote, but the nearest miss" {
  var hospital = samples.coarse_hospital()
  hospital.need.purity_percent = each(plant.Percent(80), plant.Percent(100))
  found = capacity_of(hospital)
  expect found.best is none
  expect found.nearest is some(miss) and miss.purity.is_near(0.7742, 0.0005)
}

test "a plant that can't reach the pipeline gets no quote" {
  var hospital = samples.coarse_hospital()
  match each("weak", "shut", "airless") {
    "weak" => hospital.compressor.max_bar_gauge = 4.1
    "shut" => hospital.valves.product_kv = 0.0
    else => hospital.compressor.free_air_l_per_min = 0.0001
  }

  expect capacity_of(hospital).best is none
}

test "output is found above a range of draws that argon spoils" {
  hospital = samples.argon_hospital()
  found = capacity_of(hospital)
  expect not passes(hospital, 10)
  expect found.flow() > 100 and not passes(hospital, found.flow() + 2)
}
