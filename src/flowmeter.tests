import ./capacity
import ./plant { Need, Plant }
import ./rig { Rig }
import ./samples

fn most_of(plant: Plant) -> Quote {
  capacity.find(Rig.of(plant), plant.need, plant.controller.timing).best else panic("a draw passes")
}

fn meter_of(l_per_min_per_mark: Flow) -> Flowmeter { Flowmeter { l_per_min_per_mark } }

fn flow_to_set(most: Quote, spacing: Flow) -> Flow? {
  mark_to_set(meter_of(spacing), most).map(mark => mark.flow())
}

test "a nearest mark that's below the floor gives way to the one under it" {
  most = most_of(samples.coarse_hospital())
  expect most.flow() == 406.8
  expect flow_to_set(most, 50) == 400
  expect flow_to_set(most, 60) == 360
  expect flow_to_set(most, 406.9) is none
}

test "so does one that's pure enough, but loses the pipeline's pressure" {
  var hospital = samples.coarse_hospital()
  hospital.need = Need { l_per_min: 5000, purity_percent: 30, bar_gauge: 4.2 }
  most = most_of(hospital)
  expect most.flow() == 680.4 and flow_to_set(most, 100) == 600
}

test "marks in a dip between two peaks are passed over, though they're below the most output" {
  var hospital = samples.two_peak_hospital()
  hospital.need.l_per_min = 500
  hospital.need.purity_percent = 89.97
  most = most_of(hospital)
  expect most.flow() == 298.7
  expect flow_to_set(most, 40) == 280
  expect flow_to_set(most, 80) == 80
  expect flow_to_set(most, 120) is none
}

test "a mark whose cycle doesn't settle isn't given" {
  var hospital = samples.trickle_hospital()
  hospital.controller.tick_seconds = 10.0
  hospital.need = Need { l_per_min: 5000, purity_percent: 30, bar_gauge: 4.2 }
  most = most_of(hospital)
  rig = most.cycle.rig
  expect settle.settle(rig, most.cycle.timing, 300, State.cold(rig)) is none
  expect most.flow() == 567.4 and flow_to_set(most, 300) is none
}

test "a most output that's on a mark is given, though from a cold start it would just fail" {
  var hospital = samples.coarse_hospital()
  hospital.need = Need { l_per_min: 5000, purity_percent: 72.3, bar_gauge: 4.2 }
  most = most_of(hospital)
  rig = most.cycle.rig
  expect settle.settle(rig, most.cycle.timing, most.flow(), State.cold(rig)) is some(cold)
    and Quote.of(cold, most.need) is none
  expect flow_to_set(most, each(Flow.units(1), most.flow())) == most.flow()
}

test "a nearest mark that's above the most output isn't given, even though it passes" {
  hospital = samples.two_band_hospital()
  rig = Rig.of(hospital)
  cycle =
    settle.settle(rig, hospital.controller.timing, 64.3, State.cold(rig)) else panic("it settles")
  most = Quote.of(cycle, hospital.need) else panic("it passes")
  expect quote_at(most, 100) is not none and flow_to_set(most, 100) is none
}

type Spacing = Int where 1 <= it <= 12_000
type LowFloor = Int where 60 <= it <= 77

test "where a smaller draw is always purer, the mark is the last one within the most output" (
  tenths: Spacing,
  floor: LowFloor,
) {
  var hospital = samples.coarse_hospital()
  hospital.need = Need { l_per_min: 5000, purity_percent: plant.Percent(floor), bar_gauge: 4.2 }
  most = most_of(hospital)
  last = Flow.units(most.flow().units - most.flow().units % tenths)
  expect (flow_to_set(most, Flow.units(tenths)) else 0) == last
}
