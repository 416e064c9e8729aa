// Words the results. Each flow that's shown as output is read from a Quote.
import unicode
import ./aging { Outlook, Retimed }
import ./calibration { Comparison }
import ./capacity { Capacity }
import ./flowmeter
import ./gas
import ./model { Cell }
import ./plant { Plant, Reading, Years }
import ./quote { Quote }
import ./search { Search }
import ./supply { Supply }
import ./timing { Timing }
import ./turndown { Turndown }
import ./uptake

// Purity and pressure are rounded down, so that a near miss never reads as a pass.
fn rounded_down(value: F64) -> Text { ((value * 100.0).floor() / 100.0).to_fixed(2) }

fn percent(share: F64) -> Text { "{rounded_down(share * 100.0)}%" }

fn seconds(plant: Plant, ticks: Int) -> Text {
  "{(F64(ticks) * plant.controller.tick_seconds).round_to(4)} s"
}

fn ticks(timing: Timing) -> Text {
  "vent {timing.vent}, purge {timing.purge}, equalize {timing.equalize}"
}

fn indented_table(rows: [List<Text>], alignments: [unicode.Align]) -> Text {
  unicode.format_table(rows, alignments).lines().map(line => "  {line}\n").join("")
}

const tolerable_miss = 0.1

pub fn heading(plant: Plant) -> Text {
  need = plant.need
  var text = "Need: {need.l_per_min} L/min, at least {need.purity_percent}% oxygen, "
  text += "at least {need.bar_gauge} bar gauge\n"
  text += "These are estimates, with {plant.beds.cells.with_noun("cell", "cells")} to a bed. "
  text += "Check the real plant with an oxygen analyzer.\n"
  text += curve_warning("nitrogen", plant.granules.nitrogen.uptake)
  text += curve_warning("oxygen", plant.granules.oxygen.uptake)
  text + curve_warning("argon", plant.granules.argon.uptake)
}

fn curve_warning(name: Str, points: uptake.Points) -> Text {
  miss = uptake.fit(points).worst_miss(points)
  if miss <= tolerable_miss { return "" }
  "WARNING: the curve fitted for {name} misses one of its points by {(miss * 100.0).to_fixed(0)}%.\n"
}

pub fn calibrated(plant: Plant, comparisons: [Comparison]) -> Text {
  if comparisons.is_empty() { return "" }
  var text = "\nCalibrated: {plant.beds.cells.with_noun("cell", "cells")}, "
  text += "with {plant.beds.working_percent}% of the granules working\n"
  for modeled in comparisons {
    reading = modeled.reading
    text += "  {ticks(reading.timing)} at {reading.l_per_min} L/min: "
    text += "read {reading.purity_percent}% and {reading.bar_gauge} bar, "
    text += "model {percent(modeled.purity)} and {rounded_down(modeled.bar_gauge)} bar\n"
  }

  if plant.need.spare_bar > 0 {
    text += "  The model is up to {plant.need.spare_bar} bar above a reading, "
    text += "so every draw must hold that much above the pipeline's pressure\n"
  }

  text
}

fn output(quote: Quote) -> Text {
  run = quote.cycle.run
  gauge = rounded_down(run.lowest_bar - quote.cycle.rig.air_bar)
  "{quote.flow()} L/min at {percent(run.lowest_purity)} oxygen and {gauge} bar gauge"
}

fn most_output(capacity: Capacity) -> Text {
  if capacity.best is some(best) { return output(best) }
  miss = capacity.nearest else return "none, since no cycle settled"
  gauge = rounded_down(miss.bar_gauge)
  "none. The nearest cycle had {percent(miss.purity)} oxygen and {gauge} bar gauge"
}

// A cycle passed at just the flow that the hospital asked for.
spec fn is_met_as_asked(supply: Supply) -> Bool {
  supply.running is some(running) and running.cycle.flow == supply.need.l_per_min
}

fn verdict(supply: Supply) -> Text {
  claim result.starts_with("met, ") == is_met_as_asked(supply)
  claim if supply.shortfall > 0 { result.starts_with("SHORTFALL of {supply.shortfall} L/min") }

  running = supply.running else return "SHORTFALL of {supply.shortfall} L/min, which is all of it"
  if supply.shortfall > 0 {
    "SHORTFALL of {supply.shortfall} L/min. Draw no more than {running.flow()} L/min"
  } else if supply.needs_surplus() {
    alone = if supply.is_demand_unsettled { "didn't settle" } else { "fails" }
    "met only by drawing {running.flow()} L/min and venting the surplus. The demand alone {alone}"
  } else {
    "met, with {output(running)}"
  }
}

const barely_warning: Str = "  WARNING: the floor is barely within reach. Raising it 0.1 points would cut this output by over a tenth\n"

const unread_note: Str = "  No reading has this timing, so take one before relying on it\n"

const beyond_note: Str =
  "  No reading at this timing has so large a draw, so take one before relying on it\n"

fn reading_note(readings: [Reading], supply: Supply) -> Str {
  timing = supply.capacity.timing
  if not readings.any(reading => reading.timing == timing) { return unread_note }
  advised = supply.running else return ""
  is_read =
    readings.any(reading => reading.timing == timing and reading.l_per_min >= advised.flow())
  if is_read { "" } else { beyond_note }
}

fn mark_line(mark: Quote?) -> Text {
  claim if mark is some(quote) {
    result.starts_with("  Flowmeter: set {output(quote)}")
      and result.ends_with("which is {quote.need.l_per_min - quote.cycle.flow} L/min short\n")
  }

  quote = mark else return "  Flowmeter: no mark will do, so use a finer meter\n"
  "  Flowmeter: set {output(quote)}, which is {quote.need.l_per_min - quote.flow()} L/min short\n"
}

pub fn summary(title: Str, plant: Plant, supply: Supply) -> Text {
  // A limit on the draw comes with the mark for this very timing's most output. That's never above
  // the limit, and so is never said to be short by 0 or less.
  claim if plant.flowmeter is some(meter)
      and supply.capacity.best is some(most)
      and most.cycle.flow < supply.need.l_per_min {
    result.contains(mark_line(flowmeter.mark_to_set(meter, most)))
      and if flowmeter.mark_to_set(meter, most) is some(mark) {
        supply.running is some(limit)
          and mark.cycle.flow <= limit.cycle.flow < supply.need.l_per_min
      }
  }

  // Nothing else does, or spends any time on one.
  claim if plant.flowmeter is none or supply.capacity.best is none or supply.shortfall == 0 {
    flowmeter.mark_to_set never called and mark_line never called
  }

  // With readings, a draw is advised with no caution only if one as large was read at its timing.
  claim if plant.calibration is some(asked) and supply.running is some(advised) {
    result.contains("take one before relying on it") or any reading in asked.readings {
      reading.timing == supply.capacity.timing and reading.l_per_min >= advised.cycle.flow
    }
  }

  timing = supply.capacity.timing
  var text = "\n{title}: {ticks(timing)} (ticks of {seconds(plant, 1)}, "
  text += "a cycle of {seconds(plant, timing.cycle())})\n"
  text += "  Most output: {most_output(supply.capacity)}\n"
  if supply.capacity.best is some(most) and capacity.is_barely_within_reach(most) {
    text += barely_warning
  }

  text += "  Demand: {verdict(supply)}\n"
  if plant.calibration is some(asked) { text += reading_note(asked.readings, supply) }

  if plant.flowmeter is some(meter)
      and supply.shortfall > 0
      and supply.capacity.best is some(most) {
    line = mark_line(flowmeter.mark_to_set(meter, most))
    text += line
    prove text.contains(line)
  }

  if supply.unsettled() > 0 {
    draws = supply.unsettled().with_noun("draw", "draws")
    text += "  Left out: {draws} at which the cycle didn't settle\n"
  }

  text
}

pub fn smaller_draws(turndown: Turndown) -> Text {
  var text = ""
  if turndown.worst is some(dip) {
    text += "  WARNING: a smaller draw can fail the floor. "
    text += "{dip.flow} L/min has only {percent(dip.purity)} oxygen.\n"
    text += "  Keep the draw steady, and vent any surplus\n"
  }

  if turndown.unsettled > 0 {
    draws = turndown.unsettled.with_noun("smaller draw", "smaller draws")
    text += "  Not checked: {draws} at which the cycle didn't settle\n"
  }

  text
}

pub const untried_note: Str = "  Not every timing was tried, so a better one may exist. To be sure, use --exhaustive on a narrow range\n"

pub fn search_notes(search: Search) -> Text {
  claim search.is_complete() or result.contains(untried_note)

  var text = "  Timings tried: {search.tried.size}\n"
  if not search.is_complete() { text += untried_note }
  unsettled = search.unsettled()
  if unsettled > 0 {
    text += "  Timings with a draw that didn't settle: {unsettled}\n"
  }

  for stage in search.steps_at_edge() {
    text += "  The {stage.name} time is at the edge of the search range, so try a wider one\n"
  }

  text
}

pub const entered_warning: Str = "  WARNING: the entered timing is outside the search range, and gives more. Keep it, or widen the range\n"

// An entered timing that's within the range is always tried, so it can't give more than the best.
pub fn entered_note(entered: Supply, best: Supply) -> Text {
  claim result.contains(entered_warning) == (entered.capacity.flow() > best.capacity.flow())

  if entered.capacity.flow() > best.capacity.flow() { entered_warning } else { "" }
}

// Adding zero turns -0 into 0.
fn gauge(bar: F64, air_bar: F64) -> Text { ((bar - air_bar).round_to(2) + 0.0).to_fixed(2) }

fn profile(cells: [Cell]) -> Text {
  cells.map(cell => (gas.oxygen_share(cell.free) * 100.0).to_fixed(0)).join(" ")
}

pub fn settled_cycle(supply: Supply) -> Text {
  quote = supply.running else return ""
  timing = quote.cycle.timing
  run = quote.cycle.run
  air_bar = quote.cycle.rig.air_bar
  var rows: List<List<Text>> = [["ticks", "bed A", "bed B", "A", "B", "receiver"]]
  for slot in timing.schedule() {
    if slot.start == slot.end { continue }
    ends = run.stage_ends[Int(slot.stage)]
    is_a_fed = slot.start < timing.half_cycle()
    rows.push([
      "{slot.start}-{slot.end}",
      slot.bed_a.name,
      slot.bed_b.name,
      gauge(if is_a_fed { ends.fed } else { ends.resting }, air_bar),
      gauge(if is_a_fed { ends.resting } else { ends.fed }, air_bar),
      gauge(ends.receiver, air_bar),
    ])
  }

  middle = run.state.cells.size / 2
  recovery = run.delivered[gas.oxygen] / run.fed[gas.oxygen]
  var text = "\nSettled cycle at {quote.flow()} L/min, with bar gauge at the end of each step\n"
  text += indented_table(rows, [:left, :left, :left, :right, :right, :right])
  text += "  Oxygen % in each cell at tick 0, from the bottom up\n"
  text += "    bed A: {profile(run.state.cells[..middle])}\n"
  text += "    bed B: {profile(run.state.cells[middle..].reversed())}\n"
  text + "  The product has {(recovery * 100.0).to_fixed(0)}% of the oxygen that's fed in.\n"
}

fn output_cell(supply: Supply, has_unsettled: Bool) -> Text {
  flow = if supply.capacity.best is some(best) { "{best.flow()}" } else { "none" }
  if has_unsettled { "{flow} (some draws didn't settle)" } else { flow }
}

fn demand_cell(supply: Supply) -> Text {
  claim (result == "met") == is_met_as_asked(supply)
  claim if supply.shortfall > 0 { result == "SHORT by {supply.shortfall}" }

  if supply.shortfall > 0 { return "SHORT by {supply.shortfall}" }
  if supply.needs_surplus() { "met only with a surplus" } else { "met" }
}

fn uncut_cell(outlook: Outlook) -> Text {
  claim result.ends_with("passes") == (outlook.uncut is some(cycle) and cycle.passes)

  cycle = outlook.uncut else return "didn't settle"
  verdict = if cycle.passes { "passes" } else { "FAILS" }
  "{percent(cycle.purity)}, {rounded_down(cycle.bar_gauge)} bar, {verdict}"
}

pub fn aging_table(plant: Plant, today: Supply, outlooks: [Outlook]) -> Text {
  if outlooks.is_empty() { return "" }
  var rows: List<List<Text>> = [["years", "uptake left", "most L/min", "demand"]]
  if today.running is some(running) { rows[0].push("if {running.flow()} L/min is still drawn") }
  for outlook in outlooks {
    var row: List<Text> = [
      "{outlook.years}",
      "{(outlook.capacity_left * F64(plant.beds.working_percent)).to_fixed(0)}%",
      output_cell(outlook.supply, outlook.supply.unsettled() > 0),
      demand_cell(outlook.supply),
    ]
    if today.running is not none { row.push(uncut_cell(outlook)) }
    rows.push(row)
  }

  "\nAs the granules age, at the same timing\n" + indented_table(rows, [:right, :right, :right])
}

pub fn age_warning(years: Years) -> Text {
  "  WARNING: at year {years} the entered timing, which is outside the search range, gives more\n"
}

// As with today's warning, an entered timing that's within the range can't give more than the best.
fn age_warnings(ages: [Retimed]) -> Text {
  claim every age in ages {
    result.contains(age_warning(age.years)) or age.entered_flow <= age.best.supply.capacity.flow()
  }

  var text = ""
  for at, age in ages {
    invariant every done in ages[..at] {
      text.contains(age_warning(done.years))
        or done.entered_flow <= done.best.supply.capacity.flow()
    }

    if age.entered_flow > age.best.supply.capacity.flow() { text += age_warning(age.years) }
  }

  text
}

pub fn retimed_table(ages: [Retimed]) -> Text {
  claim every age in ages {
    result.contains(age_warning(age.years)) or age.entered_flow <= age.best.supply.capacity.flow()
  }

  if ages.is_empty() { return "" }
  var rows: List<List<Text>> = [["years", "best timing", "most L/min", "demand"]]
  for age in ages {
    supply = age.best.supply
    has_unsettled = supply.unsettled() > 0 or age.best.search.unsettled() > 0
    timing = if supply.running is none { "none passes" } else { ticks(supply.capacity.timing) }
    rows.push(["{age.years}", timing, output_cell(supply, has_unsettled), demand_cell(supply)])
  }

  "\nAs the granules age, with the timing searched again\n"
    + indented_table(rows, [:right, :left, :right])
    + age_warnings(ages)
}
