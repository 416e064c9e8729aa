// Works out the count of cells, and the share of the granules that work, from an analyzer's
// readings.
import parallel
import ./model { State }
import ./plant { Pair, Plant, Reading }
import ./quote
import ./rig { Rig }
import ./settle { Settled }

const most_bar_apart = 0.2
const most_points_lower = 1.0

fn with_pair(take plant: Plant, pair: Pair) -> Plant {
  plant.beds.cells = pair.cells
  plant.beds.working_percent = pair.working_percent
  plant
}

// It starts cold, so that a pair's figures don't depend on which others were tried.
fn cycle_at(plant: Plant, reading: Reading) -> Settled? {
  rig = Rig.of(plant)
  settle.settle(rig, reading.timing, reading.l_per_min, State.cold(rig))
}

// How a pair fares against all of the readings. A match has its largest gap in purity.
type Trial = wrong_pressure | wrong_purity | matches(gap: F64)

fn trial(plant: Plant, readings: [Reading]) -> Trial {
  var largest_gap = 0.0, has_purities = true
  for reading in readings {
    cycle = cycle_at(plant, reading) else return :wrong_pressure
    bar_apart = (cycle.run.lowest_bar - cycle.rig.air_bar - F64(reading.bar_gauge)).abs()
    is_pressure_near = quote.holds_pressure(cycle, plant.need) and bar_apart <= most_bar_apart
    if not is_pressure_near { return :wrong_pressure }

    // A wrong purity doesn't end the trial, since a later reading may have a wrong pressure.
    gap = F64(reading.purity_percent) - cycle.run.lowest_purity * 100.0
    if 0.0 <= gap <= most_points_lower {
      largest_gap = max(largest_gap, gap)
    } else {
      has_purities = false
    }
  }

  if has_purities { :matches(largest_gap) } else { :wrong_purity }
}

fn all_pairs(least: Pair, most: Pair) -> List<Pair> {
  var pairs = List<Pair>()
  for cells in least.cells..most.cells + 1 {
    for working_percent in least.working_percent..most.working_percent + 1 {
      pairs.push(Pair { cells, working_percent })
    }
  }

  pairs
}

data Match { pair: Pair, gap: F64 }

fn Match.beats(self, other: Match) -> Bool {
  if @gap != other.gap { return @gap < other.gap }
  if @pair.cells != other.pair.cells { return @pair.cells < other.pair.cells }
  @pair.working_percent < other.pair.working_percent
}

pub type NoMatch = pressures | purities

NoMatch is Shown {
  fn text(self) -> LogLine {
    match self {
      :pressures => "calibration: no match for the pressures. Check the gauge, each reading's timing and draw, and the compressor and valves that you entered, or widen the range from least to most"
      :purities => "calibration: no match for the purities. Check the analyzer, that each draw was steady, and the uptake curves that you entered, or widen the range from least to most"
    }
  }
}

// The gap can have several dips, so every pair is tried.
fn best_pair(least: Pair, most: Pair, trial_of: pure fn(Pair) -> Trial) -> Pair {
  pairs = all_pairs(least, most)
  var best: Match? = none, miss = NoMatch.pressures
  for at, outcome in parallel.map(pairs, trial_of) {
    match outcome {
      :wrong_pressure => {}
      :wrong_purity => miss = :purities
      :matches(gap) => {
        found = Match { pair: pairs[at], gap }
        if best is not some(leader) or found.beats(leader) { best = found }
      }
    }
  }

  best?.pair else fail miss
}

// Returns the plant with the pair that matches its readings best, or as it is if it has none.
pub fn fit(plant: Plant) -> Plant {
  asked = plant.calibration else return plant
  best = best_pair(asked.least, asked.most, pair => trial(with_pair(plant, pair), asked.readings))
  with_pair(plant, best)
}

// The model's lowest purity and pressure beside a reading's. This is a check, not a quote.
pub data Comparison { reading: Reading, purity: F64, bar_gauge: F64 }

// Returns a comparison for each reading, on a plant that `fit` returned.
pub fn compare(fitted: Plant) -> List<Comparison> {
  asked = fitted.calibration else return []
  asked.readings.map(reading => {
    cycle = cycle_at(fitted, reading) else panic("a match settles at every reading")
    bar_gauge = cycle.run.lowest_bar - cycle.rig.air_bar
    Comparison { reading, purity: cycle.run.lowest_purity, bar_gauge }
  })
}
