// Works out the count of cells, and the share of the granules that work, from an analyzer's
// readings.
import parallel
import ./model { State }
import ./plant { Bar, Beds, Calibration, Need, Pair, Plant, Reading }
import ./quote
import ./rig { Rig }
import ./settle { Settled }

const most_bar_apart = 0.2
const most_points_lower = 1.0

fn with_pair(take plant: Plant, pair: Pair) -> Plant {
  claim result.beds.cells == pair.cells and result.beds.working_percent == pair.working_percent

  // Nothing else changes.
  spec had = old plant
  claim identical(result, Plant { ..had, beds: result.beds })
  claim identical(had.beds, Beds {
    ..result.beds,
    cells: had.beds.cells,
    working_percent: had.beds.working_percent,
  })

  plant.beds.cells = pair.cells
  plant.beds.working_percent = pair.working_percent
  plant
}

fn with_spare(plant: Plant, spare_bar: Bar) -> Plant {
  Plant { ..plant, need: Need { ..plant.need, spare_bar } }
}

// It starts cold, so that a pair's figures don't depend on which others were tried. It has no spare
// pressure to hold, since that's worked out from these cycles.
fn cycle_at(plant: Plant, reading: Reading) -> Settled? {
  claim if result is some(cycle) {
    identical(cycle.rig, Rig.of(with_spare(plant, 0)))
      and cycle.timing == reading.timing
      and cycle.flow == reading.l_per_min
  }

  rig = Rig.of(with_spare(plant, 0))
  settle.settle(rig, reading.timing, reading.l_per_min, State.cold(rig))
}

spec fn has_pressure(plant: Plant, reading: Reading) -> Bool {
  cycle_at(plant, reading) is some(cycle)
    and cycle.run.lowest_bar >= cycle.rig.air_bar + plant.need.bar_gauge
    and (cycle.run.lowest_bar - cycle.rig.air_bar - F64(reading.bar_gauge)).abs() <= 0.2
}

// The points by which the model is less pure than the reading.
spec fn gap_at(plant: Plant, reading: Reading) -> F64 {
  cycle = cycle_at(plant, reading) else return F64.infinity()
  F64(reading.purity_percent) - cycle.run.lowest_purity * 100.0
}

spec fn has_purity(plant: Plant, reading: Reading) -> Bool {
  cycle_at(plant, reading) is some(cycle)
    and cycle.run.lowest_purity * 100.0 <= F64(reading.purity_percent)
    and gap_at(plant, reading) <= 1.0
}

spec fn has_pressures(plant: Plant, readings: [Reading]) -> Bool {
  every reading in readings { has_pressure(plant, reading) }
}

spec fn is_match(plant: Plant, readings: [Reading]) -> Bool {
  has_pressures(plant, readings) and every reading in readings { has_purity(plant, reading) }
}

spec fn largest_gap(plant: Plant, readings: [Reading]) -> F64 {
  last = readings.last() else return 0.0
  max(largest_gap(plant, readings[..readings.size - 1]), gap_at(plant, last))
}

// How a pair fares against all of the readings. A match has its largest gap in purity.
type Trial = wrong_pressure | wrong_purity | matches(gap: Gap)
type Gap = F64 where 0.0 <= it <= 1.0

fn trial(plant: Plant, readings: [Reading]) -> Trial {
  claim (result is not :wrong_pressure) == has_pressures(plant, readings)
  claim (result is :matches(_)) == is_match(plant, readings)
  claim if result is :matches(gap) { identical(gap, largest_gap(plant, readings)) }

  var largest = 0.0, has_purities = true
  for at, reading in readings {
    invariant has_pressures(plant, readings[..at])
    invariant has_purities == is_match(plant, readings[..at])
    invariant if has_purities { identical(largest, largest_gap(plant, readings[..at])) }

    cycle = cycle_at(plant, reading) else return :wrong_pressure
    bar_apart = (cycle.run.lowest_bar - cycle.rig.air_bar - F64(reading.bar_gauge)).abs()
    is_pressure_near = quote.holds_pressure(cycle, plant.need) and bar_apart <= most_bar_apart
    if not is_pressure_near { return :wrong_pressure }

    // A wrong purity doesn't end the trial, since a later reading may have a wrong pressure.
    purity = cycle.run.lowest_purity * 100.0
    gap = F64(reading.purity_percent) - purity
    if purity <= F64(reading.purity_percent) and gap <= most_points_lower {
      largest = max(largest, gap)
    } else {
      has_purities = false
    }
  }

  if has_purities { :matches(largest) } else { :wrong_purity }
}

spec fn is_between(least: Pair, pair: Pair, most: Pair) -> Bool {
  least.cells <= pair.cells <= most.cells
    and least.working_percent <= pair.working_percent <= most.working_percent
}

fn all_pairs(least: Pair, most: Pair) -> List<Pair> {
  claim every pair: Pair { result.has(pair) == is_between(least, pair, most) }

  var pairs = List<Pair>()
  for cells in least.cells..most.cells + 1 {
    for working_percent in least.working_percent..most.working_percent + 1 {
      pairs.push(Pair { cells, working_percent })
    }
  }

  pairs
}

data Match { pair: Pair, gap: Gap }

fn Match.beats(self, other: Match) -> Bool {
  if @gap != other.gap { return @gap < other.gap }
  if @pair.cells != other.pair.cells { return @pair.cells < other.pair.cells }
  @pair.working_percent < other.pair.working_percent
}

pub type NoMatch = pressures | purities

NoMatch is Shown {
  fn text(self) -> LogLine {
    match self {
      :pressures => "calibration: no match for the pressures. Check the gauge, each reading's timing and draw, and the compressor and valves that you entered, or widen the range from least to most"
      :purities => "calibration: no match for the purities. Check the analyzer, that each draw was steady, and the uptake curves that you entered, or widen the range from least to most"
    }
  }
}

// The smaller gap wins, then fewer cells, and then the smaller percentage.
spec fn is_no_worse(pair: Pair, gap: F64, other: Pair, other_gap: F64) -> Bool {
  gap < other_gap
    or (gap == other_gap and pair.cells < other.cells)
    or (gap == other_gap
      and pair.cells == other.cells
      and pair.working_percent <= other.working_percent)
}

// The gap can have several dips, so every pair is tried.
fn best_pair(least: Pair, most: Pair, trial_of: pure fn(Pair) -> Trial) -> Pair {
  claim if succeeds {
    is_between(least, result, most) and trial_of(result) is :matches(gap) and every other: Pair {
      if is_between(least, other, most) and trial_of(other) is :matches(other_gap) {
        is_no_worse(result, gap, other, other_gap)
      }
    }
  }

  claim if fails {
    every pair: Pair {
      if is_between(least, pair, most) { trial_of(pair) is not :matches(_) }
    }
  }

  claim (fails NoMatch.pressures) == every pair: Pair {
    if is_between(least, pair, most) { trial_of(pair) is :wrong_pressure }
  }

  pairs = all_pairs(least, most)
  var best: Match? = none, miss = NoMatch.pressures
  for at, outcome in parallel.map(pairs, trial_of) {
    invariant match best {
      some(leader) => is_between(least, leader.pair, most)
        and trial_of(leader.pair) is :matches(gap)
        and identical(gap, leader.gap)
        and every i in 0..at {
          if trial_of(pairs[i]) is :matches(other) {
            is_no_worse(leader.pair, gap, pairs[i], other)
          }
        }
      none => (every i in 0..at { trial_of(pairs[i]) is not :matches(_) })
        and (miss is :pressures) == every i in 0..at { trial_of(pairs[i]) is :wrong_pressure }
    }

    match outcome {
      :wrong_pressure => {}
      :wrong_purity => miss = :purities
      :matches(gap) => {
        found = Match { pair: pairs[at], gap }
        if best is not some(leader) or found.beats(leader) { best = found }
      }
    }
  }

  best?.pair else fail miss
}

spec fn is_best_match(plant: Plant, asked: Calibration, best: Pair) -> Bool {
  gap = largest_gap(with_pair(plant, best), asked.readings)
  is_between(asked.least, best, asked.most)
    and is_match(with_pair(plant, best), asked.readings)
    and every other: Pair {
      if is_between(asked.least, other, asked.most)
          and is_match(with_pair(plant, other), asked.readings) {
        is_no_worse(best, gap, other, largest_gap(with_pair(plant, other), asked.readings))
      }
    }
}

spec fn covers(spare: Bar, comparisons: [Comparison]) -> Bool {
  every modeled in comparisons {
    modeled.bar_gauge - F64(modeled.reading.bar_gauge) <= F64(spare)
  }
}

// Returns the most by which the model's pressure is above a reading's, rounded up. Counting up to
// it takes at most 20 steps for a match, and can't round the wrong way, as scaling a float could.
fn spare_for(comparisons: [Comparison]) -> Bar {
  claim result >= 0 and covers(result, comparisons)
  claim result == 0 or not covers(result - 0.01, comparisons)

  var spare: Bar = 0
  while not comparisons.all(
    modeled => modeled.bar_gauge - F64(modeled.reading.bar_gauge) <= F64(spare)
  ) {
    spare += 0.01
  }

  spare
}

// Returns the plant with the pair that matches its readings best, and the spare pressure that this
// pair calls for, or as it is if it has no readings.
pub fn fit(plant: Plant) -> Plant {
  claim if plant.calibration is none { succeeds and identical(result, plant) }
  claim if succeeds and plant.calibration is some(asked) {
    best = Pair { cells: result.beds.cells, working_percent: result.beds.working_percent }
    matched = with_pair(plant, best)
    identical(result, with_spare(matched, spare_for(compare(matched))))
      and is_best_match(plant, asked, best)
  }

  // It's refused only if no pair matches, and the pressures are blamed only if no pair has them.
  claim if fails and plant.calibration is some(asked) {
    every pair: Pair {
      if is_between(asked.least, pair, asked.most) {
        not is_match(with_pair(plant, pair), asked.readings)
      }
    }
  }

  claim if plant.calibration is some(asked) {
    (fails NoMatch.pressures) == every pair: Pair {
      if is_between(asked.least, pair, asked.most) {
        not has_pressures(with_pair(plant, pair), asked.readings)
      }
    }
  }

  // The model is never purer than the analyzer.
  claim if succeeds and plant.calibration is some(asked) {
    every reading in asked.readings {
      cycle_at(result, reading) is some(cycle)
        and cycle.run.lowest_purity * 100.0 <= F64(reading.purity_percent)
    }
  }

  // Any cycle that can be quoted clears the pipeline's pressure by as much as the model is above
  // any reading's.
  claim if succeeds and plant.calibration is some(asked) {
    every reading in asked.readings {
      cycle_at(result, reading) is some(modeled) and every cycle: Settled {
        overstated = modeled.run.lowest_bar - modeled.rig.air_bar - F64(reading.bar_gauge)
        if quote.is_good_enough(cycle, result.need) {
          cycle.run.lowest_bar - cycle.rig.air_bar - plant.need.bar_gauge >= overstated
        }
      }
    }
  }

  asked = plant.calibration else return plant
  best = best_pair(asked.least, asked.most, pair => trial(with_pair(plant, pair), asked.readings))
  matched = with_pair(plant, best)
  with_spare(matched, spare_for(compare(matched)))
}

// The model's lowest purity and pressure beside a reading's. This is a check, not a quote.
pub data Comparison { reading: Reading, purity: F64, bar_gauge: F64 }

// Returns a comparison for each reading, on a plant that `fit` returned.
pub fn compare(fitted: Plant) -> List<Comparison> {
  claim if fitted.calibration is some(asked) {
    result.size == asked.readings.size and every at, modeled in result {
      modeled.reading == asked.readings[at]
        and cycle_at(fitted, asked.readings[at]) is some(cycle)
        and identical(modeled.purity, cycle.run.lowest_purity)
        and identical(modeled.bar_gauge, cycle.run.lowest_bar - cycle.rig.air_bar)
    }
  }

  asked = fitted.calibration else return []
  asked.readings.map(reading => {
    cycle = cycle_at(fitted, reading) else panic("a match settles at every reading")
    bar_gauge = cycle.run.lowest_bar - cycle.rig.air_bar
    Comparison { reading, purity: cycle.run.lowest_purity, bar_gauge }
  })
}
