// The one gate that output passes before it's reported.
import ./gas
import ./plant { Flow, Need }
import ./settle { Settled }

// A settled cycle that's good enough for the hospital at every moment.
pub type Quote { pub readonly cycle: Settled, pub readonly need: Need }
  claim is_good_enough(@cycle, @need)

pub spec fn is_good_enough(cycle: Settled, need: Need) -> Bool {
  run = cycle.run
  delivered = run.delivered[0] + run.delivered[1] + run.delivered[2]
  run.lowest_purity * 100.0 >= F64(need.purity_percent)
    and run.lowest_bar >= cycle.rig.air_bar + need.bar_gauge
    and run.lowest_bar - cycle.rig.air_bar - need.bar_gauge >= F64(need.spare_bar)
    and delivered >= 0.999_999_999 * settle.moles_wanted(cycle.rig, cycle.timing, cycle.flow)
}

pub fn is_pure_enough(cycle: Settled, need: Need) -> Bool {
  cycle.run.lowest_purity * 100.0 >= F64(need.purity_percent)
}

pub fn holds_pressure(cycle: Settled, need: Need) -> Bool {
  cycle.run.lowest_bar >= cycle.rig.air_bar + need.bar_gauge
}

fn has_spare_pressure(cycle: Settled, need: Need) -> Bool {
  cycle.run.lowest_bar - cycle.rig.air_bar - need.bar_gauge >= F64(need.spare_bar)
}

// This allows only for rounding, as the time steps' draws are added up.
const least_share_delivered = 0.999_999_999

// The model cuts the draw when the receiver sags, and such a cycle's flow mustn't be quoted.
fn delivers_its_flow(cycle: Settled) -> Bool {
  wanted = settle.moles_wanted(cycle.rig, cycle.timing, cycle.flow)
  gas.total(cycle.run.delivered) >= least_share_delivered * wanted
}

pub fn Quote.of(cycle: Settled, need: Need) -> Quote? {
  claim (result is not none) == is_good_enough(cycle, need)
  claim if result is some(quote) {
    identical(quote.cycle, cycle) and identical(quote.need, need)
  }

  if is_pure_enough(cycle, need)
      and holds_pressure(cycle, need)
      and has_spare_pressure(cycle, need)
      and delivers_its_flow(cycle) {
    return Quote { cycle, need }
  }

  none
}

pub fn Quote.flow(self) -> Flow { @cycle.flow }

// Says how comfortably a cycle passes, or if negative how badly it fails. It only steers searches.
pub fn margin(cycle: Settled, need: Need) -> F64 {
  pipeline_bar = cycle.rig.air_bar + need.model_bar_gauge()
  pressure = (cycle.run.lowest_bar - pipeline_bar) / pipeline_bar * 100.0
  min(purity_margin(cycle, need), pressure)
}

pub fn purity_margin(cycle: Settled, need: Need) -> F64 {
  cycle.run.lowest_purity * 100.0 - F64(need.purity_percent)
}
