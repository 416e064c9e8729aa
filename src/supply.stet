// Sets a plant's capacity against the hospital's demand.
import ./capacity { Capacity }
import ./model { State }
import ./plant { Flow, Need }
import ./quote { Quote }
import ./rig { Rig }
import ./settle
import ./timing { Timing }

pub type Supply {
  pub readonly need: Need,
  pub readonly capacity: Capacity,
  // The cycle to run. It draws more than the demand if only a larger draw is pure enough.
  pub readonly running: Quote?,
  pub readonly shortfall: Flow,
  // A larger draw passed, but the demand's own cycle didn't settle, so it's not known to fail.
  pub readonly is_demand_unsettled: Bool = false,
}
  // The shortfall is exactly the demand that's beyond the capacity.
  claim match @capacity.best {
    some(best) => @shortfall == max(@need.l_per_min - best.cycle.flow, 0)
    none => @shortfall == @need.l_per_min
  }
  // Whatever isn't shown as short comes from a cycle that passed.
  claim match @running {
    some(running) => running.cycle.flow + @shortfall >= @need.l_per_min
    none => @shortfall == @need.l_per_min
  }
  // The hospital is never told to draw more than the most that passed.
  claim if @running is some(running) {
    @capacity.best is some(best) and running.cycle.flow <= best.cycle.flow
  }

pub fn Supply.needs_surplus(self) -> Bool {
  @running is some(running) and running.flow() > @need.l_per_min
}

// Counts the draws that were left out because their cycle didn't settle.
pub fn Supply.unsettled(self) -> Int {
  @capacity.unsettled + if @is_demand_unsettled { 1 } else { 0 }
}

pub fn assess(rig: Rig, need: Need, timing: Timing) -> Supply {
  claim identical(result.need, need) and result.capacity.timing == timing
  claim identical(result.capacity, capacity.find(rig, need, timing))

  // Purity is never traded: both cycles are held to the hospital's own floor, however short it is.
  claim if result.capacity.best is some(best) { capacity.is_for(best, rig, need, timing) }
  claim if result.running is some(running) { capacity.is_for(running, rig, need, timing) }

  // The demand alone is said to fail only if its own cycle settled, and wasn't good enough.
  claim if result.needs_surplus() and not result.is_demand_unsettled {
    settle.settle(rig, timing, need.l_per_min, State.cold(rig)) is some(cycle)
      and not quote.is_good_enough(cycle, need)
  }

  found = capacity.find(rig, need, timing)
  demand = need.l_per_min
  best = found.best else return Supply { need, capacity: found, running: none, shortfall: demand }
  if best.flow() <= demand {
    return Supply { need, capacity: found, running: best, shortfall: demand - best.flow() }
  }

  // A smaller draw isn't always purer, so the demand has to pass in its own right.
  cycle = settle.settle(rig, timing, demand, State.cold(rig)) else return Supply {
    need,
    capacity: found,
    running: best,
    shortfall: 0,
    is_demand_unsettled: true,
  }

  Supply { need, capacity: found, running: Quote.of(cycle, need) else best, shortfall: 0 }
}
