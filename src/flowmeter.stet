// Chooses which mark on the outlet's flowmeter to set, when the plant is short.
import ./model { State }
import ./plant { Flow, Flowmeter }
import ./quote { Quote }
import ./settle

// Counts the marks from 0 up to the one that's nearest to this flow. Halfway goes to the lower.
fn marks_to_nearest(meter: Flowmeter, flow: Flow) -> Int {
  spacing = meter.l_per_min_per_mark.units
  (flow.units + (spacing - 1) / 2) / spacing
}

// The most output isn't solved again, since it's right at the floor, and from another start could
// land just under.
fn quote_at(most: Quote, flow: Flow) -> Quote? {
  if flow == most.flow() { return most }
  rig = most.cycle.rig
  Quote.of(try settle.settle(rig, most.cycle.timing, flow, State.cold(rig)), most.need)
}

// Returns the cycle at the mark that's nearest to the most output, or if that can't be quoted, at
// the next one down that can. A smaller draw isn't always purer, so each has to pass by itself.
pub fn mark_to_set(meter: Flowmeter, most: Quote) -> Quote? {
  for count in reverse 0..marks_to_nearest(meter, most.flow()) {
    mark = Flow.units((count + 1) * meter.l_per_min_per_mark.units)
    if mark < most.need.l_per_min and quote_at(most, mark) is some(passed) { return passed }
  }

  none
}
