// The command line: reads a plant file, and prints a report on it.
import cli
import io
import system
import ./aging { Retimed }
import ./calibration
import ./capacity
import ./plant { Plant, Years }
import ./report
import ./rig { Rig }
import ./search { Tuned }
import ./supply { Supply }
import ./timing { Timing }
import ./turndown

// Estimates the purity and output of a two-bed oxygen plant. Exits with 1 if there's a shortfall.
type Command =
  | check(plant: cli.File)           // report on the timing that the plant file gives
  | search(plant: cli.File, Effort)  // find the timing that gives the most output

data Effort {
  exhaustive: Bool,  // try every timing in the range, which may take very long
}

Command is cli.Cli

data Outcome { text: Text, supply: Supply }

fn supply_at(plant: Plant, timing: Timing) -> Supply {
  supply.assess(Rig.of(plant), plant.need, timing)
}

fn check(plant: Plant) -> Outcome {
  claim result.text.starts_with(
    report.heading(plant)
      + report.calibrated(plant, calibration.compare(plant))
      + report.summary("Entered timing", plant, result.supply)
      + report.smaller_draws(turndown.of(result.supply))
  )
  claim identical(result.supply, supply_at(plant, plant.controller.timing))

  rig = Rig.of(plant)
  entered = supply.assess(rig, plant.need, plant.controller.timing)
  text = report.heading(plant)
    + report.calibrated(plant, calibration.compare(plant))
    + report.summary("Entered timing", plant, entered)
    + report.smaller_draws(turndown.of(entered))
    + report.settled_cycle(entered)
    + report.aging_table(plant, entered, aging.outlooks(rig, plant.aging, entered))
  Outcome { text, supply: entered }
}

fn search_timings(plant: Plant, effort: Effort) -> Outcome {
  // Every search, at every age, has the effort and the range that were asked for. It only tries
  // more if today's search happened to try everything.
  claim before search.tune(_, need, range, _, is_exhaustive) {
    identical(need, plant.need)
      and range == plant.controller.search
      and (is_exhaustive == effort.exhaustive
        or (is_exhaustive and any search.tune(_) returned today { today.search.is_complete() }))
  }

  // The best timing that's printed gives no less than the entered one, if that's in the range.
  claim result.text.contains(report.summary("Best timing", plant, result.supply))
  claim plant.controller.search.has(result.supply.capacity.timing)
  claim identical(result.supply, supply_at(plant, result.supply.capacity.timing))
  claim if plant.controller.search.has(plant.controller.timing) {
    supply_at(plant, plant.controller.timing).capacity.flow() <= result.supply.capacity.flow()
  }

  // Each timing is followed by the warning of smaller draws at that same timing.
  spec as_entered = supply_at(plant, plant.controller.timing)
  claim result.text.starts_with(
    report.heading(plant)
      + report.calibrated(plant, calibration.compare(plant))
      + report.summary("Entered timing", plant, as_entered)
      + report.smaller_draws(turndown.of(as_entered))
      + report.summary("Best timing", plant, result.supply)
      + report.smaller_draws(turndown.of(result.supply))
  )

  // Wherever the entered timing is, nobody is led away from it to less output without a warning.
  claim result.text.contains(report.entered_warning)
    or supply_at(plant, plant.controller.timing).capacity.flow() <= result.supply.capacity.flow()

  // Nor at any age, for which the table's own claims say when it warns.
  claim any retime_all(_) returned ages { result.text.ends_with(report.retimed_table(ages)) }
  claim before retime_all(on, of, _, _) { identical(on, Rig.of(plant)) and identical(of, plant) }

  // No timing in the range gives more than the best, or else the report says that one may.
  claim result.text.contains(report.untried_note) or every timing: Timing {
    if plant.controller.search.has(timing) {
      capacity.find(Rig.of(plant), plant.need, timing).flow() <= result.supply.capacity.flow()
    }
  }

  rig = Rig.of(plant)
  range = plant.controller.search
  entered = supply.assess(rig, plant.need, plant.controller.timing)
  best = search.tune(rig, plant.need, range, plant.controller.timing, effort.exhaustive)
  retimed = retime_all(rig, plant, effort, best)

  text = report.heading(plant)
    + report.calibrated(plant, calibration.compare(plant))
    + report.summary("Entered timing", plant, entered)
    + report.smaller_draws(turndown.of(entered))
    + report.summary("Best timing", plant, best.supply)
    + report.smaller_draws(turndown.of(best.supply))
    + report.search_notes(best.search)
    + report.entered_note(entered, best.supply)
    + report.settled_cycle(best.supply)
    + report.aging_table(plant, best.supply, aging.outlooks(rig, plant.aging, best.supply))
    + report.retimed_table(retimed)
  Outcome { text, supply: best.supply }
}

fn retime_all(rig: Rig, plant: Plant, effort: Effort, today: Tuned) -> List<Retimed> {
  claim result.size == plant.aging.years.size
  claim every at, years in plant.aging.years {
    identical(result[at].years, years)
      and result[at].entered_flow
        == capacity.find(aging.aged(rig, plant.aging, years), plant.need, plant.controller.timing)
          .flow()
  }

  plant.aging.years.map(years => retime(rig, plant, effort, today, years))
}

fn retime(rig: Rig, plant: Plant, effort: Effort, today: Tuned, years: Years) -> Retimed {
  spec aged = aging.aged(rig, plant.aging, years)
  claim identical(result.best.supply, supply.assess(aged, plant.need, result.best.search.best))

  claim identical(result.years, years)
  claim result.entered_flow == capacity.find(aged, plant.need, plant.controller.timing).flow()

  // A new timing is never worse than keeping today's best, or than the entered one if it's allowed.
  claim if plant.controller.search.has(today.search.best) {
    capacity.find(aged, plant.need, today.search.best).flow() <= result.best.supply.capacity.flow()
      and if plant.controller.search.has(plant.controller.timing) {
        capacity.find(aged, plant.need, plant.controller.timing).flow()
          <= result.best.supply.capacity.flow()
      }
  }

  // The report admits to untried timings only for today, so no age may have some if today has none.
  claim if today.search.is_complete() { result.best.search.is_complete() }

  worn = aging.aged(rig, plant.aging, years)
  range = plant.controller.search
  entered = plant.controller.timing
  entered_flow = capacity.find(worn, plant.need, entered).flow()
  is_entered_better =
    range.has(entered) and entered_flow > capacity.find(worn, plant.need, today.search.best).flow()
  first = if is_entered_better { entered } else { today.search.best }
  best =
    search.tune(worn, plant.need, range, first, effort.exhaustive or today.search.is_complete())
  Retimed { years, best, entered_flow }
}

fn read_plant(file: cli.File) -> Plant { calibration.fit(plant.parse(io.read(file.path()))) }

fn run(command: Command) -> Outcome {
  // Each report is for the plant that the file's readings were fitted to, and there's none without
  // it.
  claim before calibration.fit(given) {
    last plant.parse returned parsed and identical(parsed, given)
  }

  claim before check(reported) {
    last calibration.fit returned fitted and identical(fitted, reported)
  }

  claim before search_timings(reported, _) {
    last calibration.fit returned fitted and identical(fitted, reported)
  }

  claim if succeeds { calibration.fit returned _ }

  match command {
    :check(file) => check(read_plant(file))
    :search(file, effort) => search_timings(read_plant(file), effort)
  }
}

fn complain(exit_code: u8, message: Str) -> u8 {
  io.report(exit_code, "oxyplant: {system.unquoted_line(message)}")
}

fn main() -> u8 {
  // The command is always read. One that's understood gets a report, or exits with 2.
  claim cli.read called
  claim not cli.read returned _ or run returned _ or result == 2

  // The report is printed, and the exit code says if there's a shortfall, unless the code is 3.
  claim every run(_) returned outcome {
    result == 3
      or (io.printed() == outcome.text.bytes
        and result == if outcome.supply.shortfall > 0 { 1 } else { 0 })
  }

  command = cli.read<Command>("oxyplant") catch e { return cli.report(e) }
  outcome = run(command) catch e { return complain(2, "{e}") }
  io.write_stdout(outcome.text) catch e { return complain(3, "the report was lost: {e}") }
  if outcome.supply.shortfall > 0 { 1 } else { 0 }
}
