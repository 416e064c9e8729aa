// Chooses which mark on the outlet's flowmeter to set, when the plant is short.
import ./capacity
import ./model { State }
import ./plant { Flow, Flowmeter }
import ./quote { Quote }
import ./settle

// Counts the marks from 0 up to the one that's nearest to this flow. Halfway goes to the lower.
fn marks_to_nearest(meter: Flowmeter, flow: Flow) -> Int {
  require flow >= 0

  // The flow is no more than halfway to the next mark up, and less than halfway to the one below.
  spec step = meter.l_per_min_per_mark.units
  claim result >= 0 and -step < 2 * (flow.units - result * step) <= step

  spacing = meter.l_per_min_per_mark.units
  (flow.units + (spacing - 1) / 2) / spacing
}

// This flow is the most output, or else its own cycle settles and is good enough.
spec fn passes(most: Quote, flow: Flow) -> Bool {
  rig = most.cycle.rig
  flow == most.cycle.flow
    or (settle.settle(rig, most.cycle.timing, flow, State.cold(rig)) is some(cycle)
      and quote.is_good_enough(cycle, most.need))
}

// The most output isn't solved again, since it's right at the floor, and from another start could
// land just under.
fn quote_at(most: Quote, flow: Flow) -> Quote? {
  claim (result is not none) == passes(most, flow)
  claim if result is some(passed) {
    passed.cycle.flow == flow
      and capacity.is_for(passed, most.cycle.rig, most.need, most.cycle.timing)
  }

  if flow == most.flow() { return most }
  rig = most.cycle.rig
  Quote.of(try settle.settle(rig, most.cycle.timing, flow, State.cold(rig)), most.need)
}

// Returns the cycle at the mark that's nearest to the most output, or if that can't be quoted, at
// the next one down that can. A smaller draw isn't always purer, so each has to pass by itself.
pub fn mark_to_set(meter: Flowmeter, most: Quote) -> Quote? {
  spec step = meter.l_per_min_per_mark.units
  spec nearest = marks_to_nearest(meter, most.cycle.flow)

  // It's on a mark, and is a quote for the same plant, need and timing as the most output.
  claim if result is some(chosen) {
    chosen.cycle.flow.units % step == 0
      and 0 < chosen.cycle.flow.units <= nearest * step
      and capacity.is_for(chosen, most.cycle.rig, most.need, most.cycle.timing)
  }

  // No mark up to the nearest is passed over, unless it fails or isn't below the demand.
  claim every count in 1..nearest + 1 {
    flow = Flow.units(count * step)
    if flow < most.need.l_per_min and passes(most, flow) {
      result is some(chosen) and flow <= chosen.cycle.flow
    }
  }

  // Whoever sets it gets oxygen that's good enough, and is never said to be short by 0 or less.
  claim if result is some(chosen) {
    quote.is_good_enough(chosen.cycle, most.need) and chosen.cycle.flow < most.need.l_per_min
  }

  // It's never above the most output, however well it would do there.
  claim if result is some(chosen) { chosen.cycle.flow <= most.cycle.flow }

  for count in reverse 0..marks_to_nearest(meter, most.flow()) {
    mark = Flow.units((count + 1) * meter.l_per_min_per_mark.units)
    if mark < most.need.l_per_min and quote_at(most, mark) is some(passed) { return passed }
  }

  none
}
