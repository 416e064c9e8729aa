import ./plant { Plant }
import ./samples

fn capacity_of(plant: Plant) -> Capacity {
  find(Rig.of(plant), plant.need, plant.controller.timing)
}

fn passes(plant: Plant, flow: Flow) -> Bool {
  rig = Rig.of(plant)
  cycle =
    settle.settle(rig, plant.controller.timing, flow, State.cold(rig)) else panic("it settles")
  Quote.of(cycle, plant.need) is not none
}

test "the capacity is at the edge, whether purity or pressure sets it" {
  var hospital = samples.coarse_hospital()
  hospital.need.bar_gauge = each(4.2, 5.2)
  found = capacity_of(hospital)
  expect found.flow() > 100 and found.unsettled == 0
  expect passes(hospital, found.flow() - 0.2) and not passes(hospital, found.flow() + 0.3)
}

test "a higher floor leaves less output" {
  var hospital = samples.coarse_hospital()
  before = capacity_of(hospital).flow()
  hospital.need.purity_percent = 76
  expect 0 < capacity_of(hospital).flow() < before
}

test "a floor out of reach gets no quote, but the nearest miss" {
  var hospital = samples.coarse_hospital()
  hospital.need.purity_percent = each(plant.Percent(80), plant.Percent(100))
  found = capacity_of(hospital)
  expect found.best is none
  expect found.nearest is some(miss) and miss.purity.is_near(0.7742, 0.0005)
}

test "a plant that can't reach the pipeline gets no quote" {
  var hospital = samples.coarse_hospital()
  match each("weak", "shut", "airless") {
    "weak" => hospital.compressor.max_bar_gauge = 4.1
    "shut" => hospital.valves.product_kv = 0.0
    else => hospital.compressor.free_air_l_per_min = 0.0001
  }

  expect capacity_of(hospital).best is none
}

test "output is found above a range of draws that argon spoils" {
  hospital = samples.argon_hospital()
  found = capacity_of(hospital)
  expect not passes(hospital, 10)
  expect found.flow() > 100 and not passes(hospital, found.flow() + 2)
}

// Worked by hand: 9000 L/min at 0.99 bar and 30 °C is 7923.3 normal L/min, of which 1659.9 is
// oxygen.
test "the search for a draw stops only where the oxygen that's fed in runs out" {
  var hospital = samples.hospital()
  (floor, l_per_min) = each((plant.Percent(93), 1784.9), (plant.Percent(50), 3319.9))
  hospital.need.purity_percent = floor
  expect (F64(impossible_draw(Rig.of(hospital), hospital.need)) / 10.0).is_near(
    l_per_min + 0.2,
    0.2,
  )
}

test "the nearest miss gives its pressure above the air's" {
  var hospital = samples.coarse_hospital()
  hospital.compressor.max_bar_gauge = 4.1
  expect capacity_of(hospital).nearest is some(miss) and 4.0 < miss.bar_gauge <= 4.11
}

// Each of these multiplies one of the example's numbers by a power of the square root of 2.
type Scale = Int where -3 <= it <= 3
type FewCells = Int where 1 <= it <= 2
type SomeTicks = Int where 0 <= it <= 60
type LowFloor = Int where 25 <= it <= 60

fn times(scale: Scale) -> F64 { F64(2).sqrt().powi(scale) }

test "a plant that's left running at its quoted flow goes on delivering it, pure and at pressure" (
  cells: FewCells,
  scales: [Scale; 7],
  ticks: [SomeTicks; 3],
  floor: LowFloor,
) {
  set_time_limit(120s)
  var varied = samples.hospital()
  varied.beds.cells = cells
  varied.beds.granules_kg *= times(scales[0])
  varied.granules.nitrogen.rate_per_second *= times(scales[1])
  varied.compressor.free_air_l_per_min *= times(scales[2])
  varied.valves.purge_kv *= times(scales[3])
  varied.valves.vent_kv *= times(scales[4])
  varied.receiver.litres *= times(scales[5])
  varied.need.bar_gauge = 2.0 * times(scales[6])
  varied.need.purity_percent = plant.Percent(floor)
  timing = Timing { vent: 40 + ticks[0], purge: ticks[1], equalize: ticks[2] }
  varied.controller.timing = timing
  best = capacity_of(varied).best else return

  rig = Rig.of(varied)
  l_per_min = F64(best.flow())
  minutes = F64(timing.half_cycle()) * 0.5 / 60.0
  var run = best.cycle.run
  for _ in 0..40 {
    run = model.run_half_cycle(rig, timing, gas.moles_per_second(l_per_min), run.state)
    expect gas.total(run.delivered) * 22.414 / minutes >= 0.9999 * l_per_min
    expect run.lowest_purity * 100.0 >= F64(floor) - 0.005
    expect run.lowest_bar - 0.99 >= varied.need.bar_gauge - 0.001
  }
}

test "a floor that can't be raised by 0.1 points is barely within reach, however easily it's met" {
  // These granules trap argon too.
  var hospital = samples.hospital()
  hospital.granules.argon = hospital.granules.nitrogen
  hospital.beds.cells = 30
  hospital.need.purity_percent = each<plant.Percent>(99.91, 99.95)
  expect capacity_of(hospital).best is some(most) and is_barely_within_reach(most)
}

test "a loss of exactly a tenth isn't over a tenth" {
  var hospital = samples.coarse_hospital()
  hospital.controller.timing.purge = 35
  hospital.need.purity_percent = 77.08
  most = capacity_of(hospital).best else panic("a draw passes")
  hospital.need.purity_percent = 77.18
  expect most.flow() == 128 and capacity_of(hospital).flow() == 115.2
  expect not is_barely_within_reach(most)
}

// A plain scan of the cycles from 10 L/min up, each 2% above the last, until the pressure gives
// out.
fn scanned(plant: Plant) -> List<Settled> {
  rig = Rig.of(plant)
  var cycles = List<Settled>(), tenths = 100
  loop {
    cycle = settle.settle(rig, plant.controller.timing, Flow.units(tenths), State.cold(rig))
      else panic("it settles")
    if not quote.holds_pressure(cycle, plant.need) { return cycles }
    cycles.push(cycle)
    tenths += tenths / 50
  }
}

// Each plant's floor goes from its dip in purity to just over its second peak.
test "no band of passing draws that's a tenth wide is missed, and the demand doesn't matter" {
  set_time_limit(120s)
  (sample, bar_gauge, dip, peak) = each(
    (samples.two_band_hospital(), 2.0, 8411, 8421),
    (samples.two_band_hospital(), 3.62, 8411, 8421),
    (samples.two_band_hospital(), 3.635, 8411, 8421),
    (samples.two_peak_hospital(), 2.9, 8985, 8999),
  )
  var hospital = sample
  hospital.need.bar_gauge = bar_gauge
  cycles = scanned(hospital)
  for hundredths in dip..=peak {
    hospital.need.purity_percent = plant.Percent.units(hundredths)
    hospital.need.l_per_min = 5000
    most = capacity_of(hospital).flow()
    var band_start: Flow? = none, is_any_narrow = false
    for cycle in cycles {
      if Quote.of(cycle, hospital.need) is none {
        band_start = none
        continue
      }

      start = band_start else cycle.flow
      band_start = start
      if cycle.flow > most {
        expect 10 * cycle.flow < 11 * start
        is_any_narrow = true
      }
    }

    if is_any_narrow { continue }
    for demand in [Flow(20), Flow(70), Flow(90), Flow(280)] {
      hospital.need.l_per_min = demand
      expect capacity_of(hospital).flow() == most
    }
  }
}
