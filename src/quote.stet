// The one gate that output passes before it's reported.
import ./plant { Flow, Need }
import ./settle { Settled }

// A settled cycle that's good enough for the hospital at every moment.
pub type Quote { pub readonly cycle: Settled, pub readonly need: Need, pub readonly air_bar: F64 }
  claim @cycle.run.lowest_purity * 100.0 >= F64(@need.purity_percent)
  claim @cycle.run.lowest_bar >= @air_bar + @need.bar_gauge

pub fn is_pure_enough(cycle: Settled, need: Need) -> Bool {
  cycle.run.lowest_purity * 100.0 >= F64(need.purity_percent)
}

pub fn holds_pressure(cycle: Settled, need: Need, air_bar: F64) -> Bool {
  cycle.run.lowest_bar >= air_bar + need.bar_gauge
}

pub fn Quote.of(cycle: Settled, need: Need, air_bar: F64) -> Quote? {
  claim (result is not none)
    == (cycle.run.lowest_purity * 100.0 >= F64(need.purity_percent)
      and cycle.run.lowest_bar >= air_bar + need.bar_gauge)
  claim if result is some(quote) { identical(quote, Quote { cycle, need, air_bar }) }

  if not is_pure_enough(cycle, need) or not holds_pressure(cycle, need, air_bar) { return none }
  Quote { cycle, need, air_bar }
}

pub fn Quote.flow(self) -> Flow { @cycle.flow }

// Says how comfortably a cycle passes, or if negative how badly it fails. It only steers searches.
pub fn margin(cycle: Settled, need: Need, air_bar: F64) -> F64 {
  purity = cycle.run.lowest_purity * 100.0 - F64(need.purity_percent)
  pipeline_bar = air_bar + need.bar_gauge
  pressure = (cycle.run.lowest_bar - pipeline_bar) / pipeline_bar * 100.0
  min(purity, pressure)
}
