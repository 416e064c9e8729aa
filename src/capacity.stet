// Finds the most that a plant can deliver at one timing.
import ./bracket { Bracket, Trial }
import ./gas
import ./model { State }
import ./plant { Floor, Flow, Need }
import ./quote { Quote }
import ./rig { Rig }
import ./settle { Settled }
import ./timing { Timing }

pub data Capacity {
  timing: Timing,
  best: Quote? = none,  // the largest draw that passed
  nearest: Miss? = none,
  unsettled: Int = 0,  // draws that were passed over because their cycle didn't settle
}

// The failed cycle that came closest. It has no flow, since none may be quoted.
pub data Miss { purity: F64, bar_gauge: F64, margin: F64 }

pub fn Capacity.flow(self) -> Flow {
  claim result == (@best?.cycle.flow else 0)

  if @best is some(quote) { quote.flow() } else { 0 }
}

pub spec fn is_for(quote: Quote, rig: Rig, need: Need, timing: Timing) -> Bool {
  identical(quote.need, need) and identical(quote.cycle.rig, rig) and quote.cycle.timing == timing
}

// Even with all of the oxygen that the compressor takes in, this many tenths of a litre a minute
// would be below the floor.
fn impossible_draw(rig: Rig, need: Need) -> Int {
  oxygen = rig.compressor * gas.air[gas.oxygen] / gas.moles_per_second(0.1)
  (oxygen * 100.0 / F64(need.purity_percent)).floor().to_int().map(tenths => tenths + 2)
    else panic("the plant file's ranges keep this finite")
}

pub fn find(rig: Rig, need: Need, timing: Timing) -> Capacity {
  claim result.timing == timing
  claim if result.best is some(best) { is_for(best, rig, need, timing) and best.flow() > 0 }

  // No demand is left short that the plant could meet just as it's asked.
  claim if result.flow() < need.l_per_min {
    need.l_per_min.units >= impossible_draw(rig, need)
      or not (settle.settle(rig, timing, need.l_per_min, State.cold(rig)) is some(cycle)
        and quote.is_good_enough(cycle, need))
  }

  ceiling = impossible_draw(rig, need)
  var capacity = Capacity { timing }, draws = Bracket(ceiling)
  capacity.try_draws(rig, need, edit draws, State.cold(rig))

  // The demand may be in a band that's too narrow for the search to have found.
  demand = need.l_per_min
  if capacity.flow() < demand and demand.units < ceiling {
    outcome = settle.settle(rig, timing, demand, State.cold(rig))
    capacity.record(outcome, need)
    if capacity.flow() == demand and outcome is some(cycle) {
      draws.record(trial_of(cycle, need))
      capacity.try_draws(rig, need, edit draws, cycle.run.state)
    }
  }

  capacity
}

// Tries each draw that the bracket asks for, starting from the cycle before, which is quicker.
fn Capacity.try_draws(edit self, rig: Rig, need: Need, edit draws: Bracket, take start: State) {
  claim @timing == old @timing and @flow() >= (old self).flow()
  claim identical(@best, old @best)
    or (@best is some(best)
      and is_for(best, rig, need, @timing)
      and best.flow() > (old self).flow())

  while draws.next() is some(tenths) {
    outcome = settle.settle(rig, @timing, Flow.units(tenths), copy start)
    @record(outcome, need)
    if outcome is some(cycle) {
      draws.record(trial_of(cycle, need))
      start = cycle.run.state
    } else {
      draws.record(Trial { at: tenths })
    }
  }
}

fn trial_of(cycle: Settled, need: Need) -> Trial {
  Trial {
    at: cycle.flow.units,
    margin: quote.margin(cycle, need),
    purity_margin: quote.purity_margin(cycle, need),
    is_too_large: cycle.run.lowest_bar < cycle.rig.pipeline_bar,
  }
}

// Notes how one draw turned out. `outcome` is none if its cycle didn't settle.
fn Capacity.record(edit self, outcome: Settled?, need: Need) {
  // Each draw that's left out is counted, and the largest that passed is kept.
  claim @unsettled == old @unsettled + if outcome is none { 1 } else { 0 }
  claim if outcome is some(cycle) and quote.is_good_enough(cycle, need) {
    @flow() == max((old self).flow(), cycle.flow)
  } else {
    identical(@best, old @best)
  }

  cycle = outcome else {
    @unsettled += 1
    return
  }

  margin = quote.margin(cycle, need)
  if Quote.of(cycle, need) is some(passed) {
    if passed.flow() > @flow() { @best = passed }
  } else if margin > @nearest_margin() {
    bar_gauge = cycle.run.lowest_bar - cycle.rig.air_bar
    @nearest = Miss { purity: cycle.run.lowest_purity, bar_gauge, margin }
  }
}

pub fn Capacity.nearest_margin(self) -> F64 { @nearest?.margin else bracket.unknown }

// Says if a floor 0.1 points higher would leave under nine tenths of this most output. The model's
// time steps alone can move its purity by that much.
pub fn is_barely_within_reach(most: Quote) -> Bool {
  purity_percent = Floor.of(most.need.purity_percent + 0.1) else return true  // It's over 100%.
  left = find(most.cycle.rig, Need { ..most.need, purity_percent }, most.cycle.timing).flow()
  10 * left < 9 * most.flow()
}
