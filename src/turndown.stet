// What happens when the hospital draws less than it was quoted, as it may at night. A smaller draw
// is usually purer, but it also flushes out less argon.
import ./model { State }
import ./plant { Flow }
import ./quote
import ./settle
import ./supply { Supply }

// This is a warning, not a quote.
pub data Dip { flow: Flow, purity: F64 }

pub data Turndown {
  worst: Dip? = none,  // the least pure of the draws that failed the floor
  unsettled: Int = 0,
}

// The smallest draw, and each tenth of the flow. The purity can have a dip between two peaks, so
// the ends alone wouldn't do.
fn smaller_draws(flow: Flow) -> List<Flow> {
  var draws = List.filled_by(10, tenths => Flow.units(max(flow.units * tenths / 10, 1)))
  draws.dedup()
  draws.filter(draw => draw < flow)
}

pub fn of(supply: Supply) -> Turndown {
  // A dip is a draw that really fails the floor, on this supply's own plant and timing.
  claim if result.worst is some(dip) {
    supply.running is some(running)
      and settle.settle(
        running.cycle.rig,
        running.cycle.timing,
        dip.flow,
        State.cold(running.cycle.rig),
      ) is some(cycle)
      and identical(dip.purity, cycle.run.lowest_purity)
      and not quote.is_pure_enough(cycle, supply.need)
  }

  var found = Turndown {}
  running = supply.running else return found
  rig = running.cycle.rig
  for flow in smaller_draws(running.flow()) {
    cycle = settle.settle(rig, running.cycle.timing, flow, State.cold(rig)) else {
      found.unsettled += 1
      continue
    }

    purity = cycle.run.lowest_purity
    is_worst = purity < (found.worst?.purity else F64.infinity())
    if is_worst and not quote.is_pure_enough(cycle, supply.need) {
      found.worst = Dip { flow, purity }
    }
  }

  found
}
