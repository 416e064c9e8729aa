// Chooses which mark on the outlet's flowmeter to set, when the plant is short.
import ./capacity
import ./model { State }
import ./plant { Flow, Flowmeter }
import ./quote { Quote }
import ./settle

// This flow is the most output, or else its own cycle settles and is good enough.
spec fn passes(most: Quote, flow: Flow) -> Bool {
  rig = most.cycle.rig
  flow == most.cycle.flow
    or (settle.settle(rig, most.cycle.timing, flow, State.cold(rig)) is some(cycle)
      and quote.is_good_enough(cycle, most.need))
}

// The most output isn't solved again, since it's right at the floor, and from another start could
// land just under.
fn quote_at(most: Quote, flow: Flow) -> Quote? {
  claim (result is not none) == passes(most, flow)
  claim if result is some(passed) {
    passed.cycle.flow == flow
      and capacity.is_for(passed, most.cycle.rig, most.need, most.cycle.timing)
  }

  if flow == most.flow() { return most }
  rig = most.cycle.rig
  Quote.of(try settle.settle(rig, most.cycle.timing, flow, State.cold(rig)), most.need)
}

// Returns the cycle at the last mark within the most output, or if that can't be quoted, at the
// next one down that can. A smaller draw isn't always purer, so each has to pass by itself.
pub fn mark_to_set(meter: Flowmeter, most: Quote) -> Quote? {
  spec step = meter.l_per_min_per_mark.units

  // It's on a mark, and is a quote for the same plant, need and timing as the most output.
  claim if result is some(chosen) {
    chosen.cycle.flow.units % step == 0
      and 0 < chosen.cycle.flow.units
      and capacity.is_for(chosen, most.cycle.rig, most.need, most.cycle.timing)
  }

  // No mark up to the most output is passed over, unless it fails.
  claim every count in 1..most.cycle.flow.units / step + 1 {
    flow = Flow.units(count * step)
    if passes(most, flow) { result is some(chosen) and flow <= chosen.cycle.flow }
  }

  // Whoever sets it gets oxygen that's good enough.
  claim if result is some(chosen) { quote.is_good_enough(chosen.cycle, most.need) }

  // It's never above the most output, however well it would do there.
  claim if result is some(chosen) { chosen.cycle.flow <= most.cycle.flow }

  spacing = meter.l_per_min_per_mark.units
  for count in reverse 0..most.flow().units / spacing {
    if quote_at(most, Flow.units((count + 1) * spacing)) is some(passed) { return passed }
  }

  none
}
