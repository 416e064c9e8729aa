// The command line: reads a plant file, and prints a report on it.
import cli
import io
import system
import ./plant { Plant }
import ./report
import ./rig { Rig }
import ./supply { Supply }

// Estimates the purity and output of a two-bed oxygen plant. Exits with 1 if there's a shortfall.
type Command =
  | check(plant: cli.File)  // report on the timing that the plant file gives

Command is cli.Cli

data Outcome { text: Text, supply: Supply }

fn check(plant: Plant) -> Outcome {
  entered = supply.assess(Rig.of(plant), plant.need, plant.controller.timing)
  text = report.heading(plant)
    + report.summary("Entered timing", plant, entered)
    + report.settled_cycle(entered)
  Outcome { text, supply: entered }
}

fn read_plant(file: cli.File) -> Plant { plant.parse(io.read(file.path())) }

fn run(command: Command) -> Outcome {
  match command {
    :check(file) => check(read_plant(file))
  }
}

fn complain(exit_code: u8, message: Str) -> u8 {
  io.report(exit_code, "oxyplant: {system.unquoted_line(message)}")
}

fn main() -> u8 {
  command = cli.read<Command>("oxyplant") catch e { return cli.report(e) }
  outcome = run(command) catch e { return complain(2, "{e}") }
  io.write_stdout(outcome.text) catch e { return complain(3, "the report was lost: {e}") }
  if outcome.supply.shortfall > 0 { 1 } else { 0 }
}
