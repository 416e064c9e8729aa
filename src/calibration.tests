import ./plant { Bar, Calibration, Flow, Percent }
import ./samples
import ./supply
import ./timing { Timing }

fn pair_of(cells: plant.CellCount, working_percent: plant.WorkingPercent) -> Pair {
  Pair { cells, working_percent }
}

// What the model gives at this draw, rounded up to a reading's steps.
fn read_from(plant: Plant, timing: Timing, l_per_min: Flow) -> Reading {
  rig = Rig.of(plant)
  cycle = settle.settle(rig, timing, l_per_min, State.cold(rig)) else panic("it settles")
  Reading {
    timing,
    l_per_min,
    purity_percent: Percent.units(hundredths_up(cycle.run.lowest_purity * 100.0)),
    bar_gauge: Bar.units(hundredths_up(cycle.run.lowest_bar - rig.air_bar)),
  }
}

fn hundredths_up(value: F64) -> Int { (value * 100.0).ceil().to_int() else panic("it's finite") }

fn usual_reading(plant: Plant, l_per_min: Flow) -> Reading {
  read_from(plant, plant.controller.timing, l_per_min)
}

test "a purity matches from the model's own up to 1 point above it, before any rounding" {
  hospital = samples.coarse_hospital()
  (hundredths, is_match) = each((-1, false), (0, true), (99, true), (100, false))
  var readings = [usual_reading(hospital, 200), usual_reading(hospital, 400)]
  readings[each(0, 1)].purity_percent += Percent.units(hundredths)
  outcome = trial(hospital, readings)
  expect if is_match { outcome is :matches(_) } else { outcome == :wrong_purity }
}

test "a pressure matches within 0.2 bar either way, before any rounding" {
  hospital = samples.coarse_hospital()
  (hundredths, is_match) = each((-21, false), (-20, true), (19, true), (20, false))
  var readings = [usual_reading(hospital, 200), usual_reading(hospital, 400)]
  readings[each(0, 1)].bar_gauge += Bar.units(hundredths)
  outcome = trial(hospital, readings)
  expect if is_match { outcome is :matches(_) } else { outcome == :wrong_pressure }
}

test "a match is judged by its largest gap, wherever that is" {
  hospital = samples.coarse_hospital()
  var readings = [usual_reading(hospital, 200), usual_reading(hospital, 400)]
  worse = each(0, 1)
  readings[worse].purity_percent += 0.5
  readings[1 - worse].purity_percent += 0.3
  expect trial(hospital, readings) is :matches(gap) and 0.5 <= gap < 0.51
}

test "a wrong pressure counts even after a wrong purity" {
  hospital = samples.coarse_hospital()
  var readings = [usual_reading(hospital, 200), usual_reading(hospital, 400)]
  readings[0].purity_percent += 5
  readings[1].bar_gauge += 1
  expect trial(hospital, readings) == :wrong_pressure
}

test "a cycle that sags below the pipeline's pressure doesn't match, however near it is" {
  var hospital = samples.coarse_hospital()
  reading = usual_reading(hospital, 400)
  hospital.need.bar_gauge = F64(reading.bar_gauge)
  expect cycle_at(hospital, reading) is some(cycle)
    and (cycle.run.lowest_bar - cycle.rig.air_bar).is_near(hospital.need.bar_gauge, 0.02)
  expect trial(hospital, [reading]) == :wrong_pressure
}

test "nor does a cycle that doesn't settle" {
  restless = samples.restless_hospital()
  timing = restless.controller.timing
  reading = Reading { timing, l_per_min: 0.1, purity_percent: 21.5, bar_gauge: 4.2 }
  expect cycle_at(restless, reading) is none and trial(restless, [reading]) == :wrong_pressure
}

// Chooses among 2 to 4 cells and 50% to 52%. A pair that isn't listed has the wrong pressure.
fn choose(listed: [(Pair, Trial)]) -> Pair {
  best_pair(pair_of(2, 50), pair_of(4, 52), pair => {
    listed.first_where(entry => entry.0 == pair).map(entry => entry.1) else :wrong_pressure
  })
}

test "the smallest gap wins, and a tie goes to fewer cells and then the smaller percentage" {
  (winner, loser, losing_gap) = each(
    (pair_of(4, 52), pair_of(2, 50), 0.300_001),
    (pair_of(2, 50), pair_of(4, 52), 0.300_001),
    (pair_of(2, 52), pair_of(3, 50), 0.3),
    (pair_of(3, 51), pair_of(3, 52), 0.3),
  )
  expect choose([(winner, :matches(0.3)), (loser, :matches(losing_gap))]) == winner
}

test "a pair outside the range is never chosen" {
  outside = each(pair_of(1, 51), pair_of(5, 51), pair_of(3, 49), pair_of(3, 53))
  expect choose([(outside, :matches(0.0))]) fails NoMatch.pressures
}

test "the purities are blamed if any one pair has the pressures" {
  expect choose([(pair_of(each(2..5), each(50..53)), :wrong_purity)]) fails NoMatch.purities
}

type FewCells = Int where 2 <= it <= 5
type Working = Int where 80 <= it <= 85

test "readings from a known plant lead back to it" (cells: FewCells, working_percent: Working) {
  set_time_limit(120s)
  var hospital = samples.hill_hospital(), real = samples.hill_hospital()
  real.beds.cells = cells
  real.beds.granules_kg = 1.1 * F64(working_percent)
  other = Timing { vent: 60, purge: 20, equalize: 25 }
  readings: List<Reading> = [usual_reading(real, 60), read_from(real, other, 120)]
  hospital.calibration = Calibration { least: pair_of(2, 80), most: pair_of(5, 85), readings }
  fitted = fit(hospital)
  expect fitted.beds == plant.Beds { ..hospital.beds, cells, working_percent }
  expect Plant { ..fitted, beds: hospital.beds } == hospital
}

type Kilograms = Int where 180 <= it <= 186
type Tenths = Int where 0 <= it <= 5

// The real plant lies between the pairs, and its analyzer may read low.
test "a draw that the analyzer found to be under the floor is never quoted" (
  cells: FewCells,
  kg: Kilograms,
  tenths_low: Tenths,
) {
  set_time_limit(120s)
  var hospital = samples.coarse_hospital(), real = samples.coarse_hospital()
  real.beds.cells = cells
  real.beds.granules_kg = F64(kg)
  var readings: List<Reading> = [usual_reading(real, 200), usual_reading(real, 400)]
  for edit reading in readings { reading.purity_percent -= Percent.units(10 * tenths_low) }
  hospital.calibration = Calibration {
    least: pair_of(cells, 76),
    most: pair_of(cells, 86),
    readings,
  }

  // A refusal quotes nothing. With 4 cells or more the purity rises with the percentage at both
  // draws, so true readings are matched by the percentage just below the real one.
  fitted = fit(hospital) catch :purities {
    expect tenths_low > 0 or cells < 4
    return
  }

  for failed in readings {
    floor = failed.purity_percent + 0.01
    need = plant.Need { ..fitted.need, l_per_min: failed.l_per_min, purity_percent: floor }
    expect supply.assess(Rig.of(fitted), need, failed.timing).shortfall > 0
  }
}

type Hundredths = Int where 0 <= it <= 19

test "no draw is quoted beyond one at which the gauge was down to the pipeline's pressure" (
  cells: FewCells,
  hundredths_low: [Hundredths; 2],
) {
  set_time_limit(120s)
  var hospital = samples.coarse_hospital()
  hospital.beds.cells = cells
  var readings: List<Reading> = [usual_reading(hospital, 200), usual_reading(hospital, 400)]
  for at, edit reading in readings { reading.bar_gauge -= Bar.units(hundredths_low[at] + 1) }
  hospital.need.purity_percent = 50
  hospital.need.bar_gauge = F64(readings[1].bar_gauge)
  only = pair_of(cells, 100)
  hospital.calibration = Calibration { least: only, most: only, readings }
  fitted = fit(hospital)
  most = supply.assess(Rig.of(fitted), fitted.need, fitted.controller.timing).capacity.flow()
  expect 300 < most <= 400
}

test "the spare pressure is the most that any reading is overstated, rounded up" {
  (bar_gauge, spare) =
    each<(F64, Bar)>((4.9, 0), (5.0, 0), (5.000_1, 0.01), (5.125, 0.13), (5.199, 0.2))
  var comparisons = List.filled(2, Comparison {
    reading: samples.reading(300, 93, 5),
    purity: 0.93,
    bar_gauge: 4.85,
  })

  comparisons[each(0, 1)].bar_gauge = bar_gauge
  expect spare_for(comparisons) == spare
}

test "the smallest share of the smallest bed is tried like any other" {
  readings: List<Reading> = [samples.reading(10, 21.5, 6.5), samples.reading(20, 21.5, 6.5)]
  var hospital = samples.calibrated_hospital((1, 1), (1, 1), readings)
  hospital.beds.granules_kg = 0.0001
  expect fit(hospital).beds.working_percent == 1
}
