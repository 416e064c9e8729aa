// These tests run the real main on a simulated machine.
import json
import server/scenarios { CommandResult, run_command, write_file }
import ./model { State }
import ./plant { Reading }
import ./samples { calibrated_hospital, reading }
import ./settle
import ./timing { Timing }

fn run_on(command: Str, file: Str) -> CommandResult {
  write_file("plant.json", file)
  run_command("{command} plant.json")
}

fn with_tool(scene: fn()) { scenarios.run(main, autostart: false, scene) }

const checked: Str = embed "../test/check.out"

test "the example's entered timing falls short" with scenarios {
  with_tool(() => {
    expect run_on("check", samples.hospital_file) == CommandResult { exit_code: 1, stdout: checked }
  })
}

test "a demand that's met exits with 0" with scenarios {
  with_tool(() => {
    ran = run_on("check", samples.hospital_file_with(`"l_per_min": 500`, `"l_per_min": 300`))
    expect ran.exit_code == 0
    expect ran.stdout.contains(
      "Demand: met, with 300.0 L/min at 93.65% oxygen and 4.92 bar gauge\n"
    )
    expect ran.stdout.contains("Settled cycle at 300.0 L/min")
  })
}

test "no output is quoted when the floor is out of reach" with scenarios {
  var hospital = samples.coarse_hospital()
  hospital.need.purity_percent = 93
  with_tool(() => {
    ran = run_on("check", json.encode(hospital))
    expect ran.exit_code == 1
    expect ran.stdout.contains("Most output: none. The nearest cycle had 77.46% oxygen")
    expect ran.stdout.contains("Demand: SHORTFALL of 500.0 L/min, which is all of it\n")
    expect not ran.stdout.contains("L/min at")
  })
}

test "no output is quoted when no cycle settles" with scenarios {
  with_tool(() => {
    ran = run_on("check", json.encode(samples.restless_hospital()))
    expect ran.exit_code == 1
    expect ran.stdout.contains("Most output: none, since no cycle settled\n")
    expect ran.stdout.contains("Left out: 2 draws at which the cycle didn't settle\n")
  })
}

test "a demand that argon spoils isn't simply called met" with scenarios {
  var hospital = samples.argon_hospital()
  hospital.need.l_per_min = 10
  with_tool(() => {
    ran = run_on("check", json.encode(hospital))
    expect ran.exit_code == 0 and ran.stdout.contains("Demand: met only by drawing 7")
    expect ran.stdout.contains("The demand alone fails\n") and not ran.stdout.contains("Left out")
  })
}

test "a limit on the draw comes with a warning if drawing less fails the floor" with scenarios {
  var hospital = samples.argon_hospital()
  hospital.need.l_per_min = 900
  with_tool(() => {
    ran = run_on("check", json.encode(hospital))
    expect ran.exit_code == 1 and ran.stdout.contains("Draw no more than 7")
    expect ran.stdout.contains(
      "  WARNING: a smaller draw can fail the floor. 0.1 L/min has only 88.80% oxygen.\n"
    )
  })
}

test "a search warns of smaller draws at both the entered timing and the best" with scenarios {
  var hospital = samples.argon_hospital()
  hospital.controller.search.shortest = hospital.controller.timing
  hospital.controller.search.longest = hospital.controller.timing
  hospital.aging.years = []
  with_tool(() => {
    expect run_on("search", json.encode(hospital)).stdout.count("WARNING: a smaller draw") == 2
  })
}

type ArgonDivisor = Int where 1 <= it <= 5
type HighFloor = Int where 84 <= it <= 91
type Share = Int where 1 <= it <= 99

test "a hospital that draws less than it was quoted gets pure oxygen, or was warned" (
  divisor: ArgonDivisor,
  floor: HighFloor,
  is_short: Bool,
  percent_drawn: Share,
) {
  set_time_limit(120s)
  var varied = samples.argon_hospital()
  varied.beds.cells = 10
  varied.granules.argon = samples.hospital().granules.argon
  for edit point in varied.granules.argon.uptake { point.mol_per_kg /= F64(divisor) }
  varied.need.purity_percent = plant.Percent(floor)
  varied.need.l_per_min = if is_short { 2000 } else { 400 }
  varied.aging.years = []
  outcome = check(varied)
  quoted = outcome.supply.running else return

  rig = Rig.of(varied)
  drawn = plant.Flow.units(quoted.flow().units * percent_drawn / 100 + 1)
  cycle =
    settle.settle(rig, varied.controller.timing, drawn, State.cold(rig)) else panic("it settles")

  // Not every draw can be tried, and between two that were the purity may dip a little.
  expect cycle.run.lowest_purity * 100.0 >= F64(floor) - 0.05
    or outcome.text.contains("WARNING: a smaller draw")
}

test "a demand whose own cycle doesn't settle is left out, and isn't said to fail" with scenarios {
  var hospital = samples.trickle_hospital()
  hospital.aging.years = [0.0]
  with_tool(() => {
    ran = run_on("check", json.encode(hospital))
    expect ran.exit_code == 0 and not ran.stdout.contains("0.1 L/min at")
    expect ran.stdout.contains("venting the surplus. The demand alone didn't settle\n")
    expect ran.stdout.contains("  Left out: 1 draw at which the cycle didn't settle\n")
    expect ran.stdout.contains("  Not checked: 1 smaller draw at which the cycle didn't settle\n")
    expect ran.stdout.contains("(some draws didn't settle)  met only with a surplus")
  })
}

test "a mistyped uptake point gets a warning" with scenarios {
  with_tool(() => {
    ran = run_on("check", samples.hospital_file_with("0.59", "0.95"))
    expect ran.stdout.contains("WARNING: the curve fitted for nitrogen misses one of its points by")
  })
}

test "a bad file exits with 2, and prints no report" with scenarios {
  with_tool(() => {
    expect run_command("check x")
      == CommandResult { exit_code: 2, stderr: "oxyplant: \"x\": no such file or folder\n" }
    expect run_on("check", samples.hospital_file_with(`"vent": 50`, `"vent": 50.5`))
      == CommandResult {
        exit_code: 2,
        stderr: "oxyplant: \"controller.timing.vent\": must be a whole number\n",
      }
  })
}

test "a bad command exits with 2, and prints no report" with scenarios {
  with_tool(() => {
    ran = run_on(each("check --exhaustive", "serch", "search --quick"), samples.hospital_file)
    expect ran.exit_code == 2 and ran.stdout == "" and ran.stderr != ""
  })
}

test "a search mends the shortfall, and check agrees with it" with scenarios {
  var hospital = samples.coarse_hospital()
  hospital.controller.search.shortest = Timing { vent: 62, purge: 20, equalize: 12 }
  hospital.controller.search.longest = Timing { vent: 63, purge: 21, equalize: 12 }
  with_tool(() => {
    ran = run_on("search", json.encode(hospital))
    expect ran.exit_code == 0 and ran.stdout.contains("Timings tried: 4\n")
    expect ran.stdout.contains("Demand: SHORTFALL") and ran.stdout.contains("Demand: met")
    expect ran.stdout.contains("with the timing searched again")
    expect ran.stdout.contains("The purge time is at the edge of the search range")

    (_, some(best)) = ran.stdout.cut_text("Best timing: ") else panic("there's a best timing")
    words = best.replace(",", "").words().list()
    ticks = [1, 3, 5].map(at => words[at].to_int() else panic("ticks are whole"))
    hospital.controller.timing = Timing { vent: ticks[0], purge: ticks[1], equalize: ticks[2] }
    expect run_on("check", json.encode(hospital)).stdout.contains(best.cut_text("  Timings").0)
  })
}

test "a range that's upside down is refused" with scenarios {
  with_tool(() => {
    expect run_on("search", samples.hospital_file_with(`"vent": 120`, `"vent": 9`))
      == CommandResult {
        exit_code: 2,
        stderr: "oxyplant: \"controller.search\": has a step whose shortest is above its longest\n",
      }
  })
}

test "a search says how many timings had a draw left out" with scenarios {
  var hospital = samples.restless_hospital()
  hospital.controller.search.shortest = Timing { vent: 1, purge: 0, equalize: 8 }
  hospital.controller.search.longest = Timing { vent: 2, purge: 0, equalize: 8 }
  hospital.aging.years = []
  with_tool(() => {
    ran = run_on("search", json.encode(hospital))
    expect ran.exit_code == 1 and not ran.stdout.contains("L/min at")
    expect ran.stdout.contains("  Timings tried: 2\n  Timings with a draw that didn't settle: 2\n")
    expect not ran.stdout.contains("As the granules age")
  })
}

test "--exhaustive tries every timing, where the quick search skips some and says so"
    with scenarios {
  var hospital = samples.coarse_hospital()
  hospital.controller.search.shortest = Timing { vent: 51, purge: 20, equalize: 12 }
  hospital.controller.search.longest = Timing { vent: 80, purge: 20, equalize: 12 }
  hospital.aging.years = []
  with_tool(() => {
    file = json.encode(hospital)
    expect run_on("search --exhaustive", file).stdout.contains("Timings tried: 30\n\n")
    expect run_on("search", file).stdout.contains(
      "  Timings tried: 19\n  Not every timing was tried, so a better one may exist. "
        + "To be sure, use --exhaustive on a narrow range\n"
    )
  })
}

test "a search on aged granules says so too, though its best timing settled" with scenarios {
  set_time_limit(120s)
  var hospital = samples.coarse_hospital()
  hospital.controller.tick_seconds = 0.0001
  hospital.controller.timing = Timing { vent: 300_000, purge: 0, equalize: 0 }
  hospital.controller.search.shortest = Timing { vent: 1, purge: 0, equalize: 0 }
  hospital.controller.search.longest = hospital.controller.timing
  hospital.need.purity_percent = 30
  hospital.aging.years = [1.0]
  with_tool(() => {
    ran = run_on("search", json.encode(hospital))
    (today, some(retimed)) = ran.stdout.cut_text("searched again") else panic("there's an age")
    expect today.contains("Timings with a draw that didn't settle: 2\n")
    expect not today.contains("Left out") and not today.contains("(some draws didn't settle)")
    expect retimed.contains("(some draws didn't settle)")
  })
}

// Today's search is given, so that each test can choose what it found.
fn retimed_after(hospital: Plant, searched: timing.Range, is_exhaustive: Bool) -> Tuned {
  rig = Rig.of(hospital)
  today = search.tune(rig, hospital.need, searched, hospital.controller.timing, is_exhaustive)
  retime(rig, hospital, Effort { exhaustive: false }, today, 1.0).best
}

test "if every timing was tried today, so that the report has no caveat, it is at each age too" {
  var hospital = samples.coarse_hospital()
  hospital.controller.search.shortest = Timing { vent: 51, purge: 20, equalize: 12 }
  hospital.controller.search.longest = Timing { vent: 80, purge: 20, equalize: 12 }
  is_complete = each(false, true)
  expect retimed_after(hospital, hospital.controller.search, is_complete).search.is_complete()
    == is_complete
}

test "an age's search starts from the entered timing, if that gives more than today's best" {
  var hospital = samples.coarse_hospital()
  hospital.controller.tick_seconds = 0.0001
  entered = Timing { vent: 355_001, purge: 100_000, equalize: 60_000 }
  shortest = Timing { ..entered, vent: 200_000 }
  hospital.controller.timing = entered
  hospital.controller.search = timing.Range {
    shortest,
    longest: Timing { ..entered, vent: 500_000 },
  }

  poor = timing.Range { shortest, longest: Timing { ..entered, vent: 200_100 } }
  expect retimed_after(hospital, poor, false).search.tried.has(entered)
}

const usual = Timing { vent: 50, purge: 40, equalize: 8 }
const tuned = Timing { vent: 67, purge: 19, equalize: 12 }

fn with_timings(take hospital: Plant, entered: Timing, shortest: Timing, longest: Timing) -> Plant {
  hospital.controller.timing = entered
  hospital.controller.search = timing.Range { shortest, longest }
  hospital.aging.years = []
  hospital
}

const entered_gives_more: Str = embed "../test/cases/entered-gives-more.out"
const entered_gives_less: Str = embed "../test/cases/entered-gives-less.out"
const neither_passes: Str = embed "../test/cases/neither-passes.out"

test "an entered timing outside the range that gives more gets a warning" with scenarios {
  hospital = with_timings(samples.hospital(), tuned, usual, Timing { ..usual, vent: 51 })
  with_tool(() => {
    expect run_on("search --exhaustive", json.encode(hospital))
      == CommandResult { exit_code: 1, stdout: entered_gives_more }
  })
}

test "an entered timing outside the range that gives less gets no warning" with scenarios {
  hospital = with_timings(samples.hospital(), usual, tuned, tuned)
  with_tool(() => {
    expect run_on("search", json.encode(hospital))
      == CommandResult { exit_code: 0, stdout: entered_gives_less }
  })
}

test "nor does one that comes nearer to passing, if neither has any output" with scenarios {
  var hospital = with_timings(samples.hospital(), tuned, usual, usual)
  hospital.need.purity_percent = 97
  with_tool(() => {
    expect run_on("search", json.encode(hospital))
      == CommandResult { exit_code: 1, stdout: neither_passes }
  })
}

test "nor does one that ties, though it's purer" {
  var hospital = samples.coarse_hospital()
  hospital.controller.tick_seconds = 0.0001
  one = Timing { vent: 250_000, purge: 200_000, equalize: 40_000 }
  other = Timing { ..one, vent: 250_001 }
  (entered, only) = each((one, other), (other, one))
  text =
    search_timings(with_timings(hospital, entered, only, only), Effort { exhaustive: false }).text
  expect text.count("Most output: 406.8 L/min") == 2 and not text.contains("WARNING")
}

test "any output is more than none" {
  brief = Timing { vent: 1, purge: 0, equalize: 0 }
  hospital = with_timings(samples.coarse_hospital(), usual, brief, brief)
  outcome = search_timings(hospital, Effort { exhaustive: false })
  expect outcome.supply.capacity.best is none and outcome.text.ends_with(report.entered_warning)
}

const entered_gives_more_later: Str = embed "../test/cases/entered-gives-more-later.out"

test "an entered timing that only gives more on old granules gets a warning for that age"
    with scenarios {
  brisk = Timing { vent: 48, purge: 16, equalize: 11 }
  var hospital = with_timings(samples.hospital(), brisk, tuned, tuned)
  hospital.aging.years = [1.0, 5.0, 10.0]
  with_tool(() => {
    expect run_on("search", json.encode(hospital))
      == CommandResult { exit_code: 0, stdout: entered_gives_more_later }
  })
}

test "at an age too, any output is more than none, and none is no more than none" {
  brief = Timing { vent: 1, purge: 0, equalize: 0 }
  var hospital = with_timings(samples.coarse_hospital(), usual, brief, brief)
  hospital.aging.years = [0.0, 100.0]
  expect search_timings(hospital, Effort { exhaustive: false }).text.ends_with(
    "100  none passes        none  SHORT by 500.0\n"
      + "  WARNING: at year 0 the entered timing, which is outside the search range, gives more\n"
  )
}

const dip_at_best: Str = embed "../test/cases/dip-at-best.out"
const dip_at_entered: Str = embed "../test/cases/dip-at-entered.out"

test "a warning of smaller draws is printed under the one timing that it's about" with scenarios {
  dipping = samples.argon_hospital().controller.timing
  (entered, best, stdout) = each((usual, dipping, dip_at_best), (dipping, usual, dip_at_entered))
  hospital = with_timings(samples.argon_hospital(), entered, best, best)
  with_tool(() => {
    expect run_on("search", json.encode(hospital)) == CommandResult { exit_code: 0, stdout }
  })
}

test "readings whose pressures no pair has are refused" with scenarios {
  readings: List<Reading> = [reading(300, 93.7, 6.3), reading(500, 92.2, 6.1)]
  hospital = calibrated_hospital((12, 90), (13, 95), readings)
  with_tool(() => {
    expect run_on(each("check", "search"), json.encode(hospital)) == CommandResult {
      exit_code: 2,
      stderr: "oxyplant: calibration: no match for the pressures. Check the gauge, each reading's "
        + "timing and draw, and the compressor and valves that you entered, "
        + "or widen the range from least to most\n",
    }
  })
}

test "readings whose purities no pair has are refused" with scenarios {
  readings: List<Reading> = [reading(300, 95, 5.6), reading(500, 94.5, 5.1)]
  hospital = calibrated_hospital((12, 88), (13, 93), readings)
  with_tool(() => {
    expect run_on(each("check", "search"), json.encode(hospital)) == CommandResult {
      exit_code: 2,
      stderr: "oxyplant: calibration: no match for the purities. Check the analyzer, that each "
        + "draw was steady, and the uptake curves that you entered, "
        + "or widen the range from least to most\n",
    }
  })
}

test "readings at one draw are refused, though their timings differ" with scenarios {
  readings: List<Reading> = [
    reading(400, 93.1, 5.3),
    Reading { ..reading(401, 93.9, 6.3), timing: tuned },
  ]
  file = json.encode(calibrated_hospital((13, 86), (14, 93), readings)).replace("401", "400")
  with_tool(() => {
    expect run_on("check", file) == CommandResult {
      exit_code: 2,
      stderr: "oxyplant: \"calibration.readings\": needs two different draws or more\n",
    }
  })
}

test "with readings, the whole report is for the plant that matches them" with scenarios {
  readings: List<Reading> = [reading(300, 93.7, 5.6), reading(500, 92.2, 5.1)]
  var hospital = calibrated_hospital((13, 90), (14, 92), readings)
  hospital.controller.search = timing.Range { shortest: tuned, longest: tuned }
  var by_hand = Plant { ..hospital, calibration: none }
  by_hand.beds.cells = 13
  by_hand.beds.granules_kg = 204.75
  block = "Calibrated: 13 cells, with 91% of the granules working\n"
    + "  vent 50, purge 40, equalize 8 at 300.0 L/min: read 93.70% and 5.60 bar, model 93.61% and 5.42 bar\n"
    + "  vent 50, purge 40, equalize 8 at 500.0 L/min: read 92.20% and 5.10 bar, model 92.15% and 4.94 bar\n"
  with_tool(() => {
    command = each("check", "search")
    expected = run_on(command, json.encode(by_hand))
    stdout = expected.stdout
      .replace("\nEntered", "\n{block}\nEntered")
      .replace(
        "  Timings tried",
        "  No reading has this timing, so take one before relying on it\n  Timings tried",
      )
    expect run_on(command, json.encode(hospital)) == CommandResult { ..expected, stdout }
  })
}

const calibrated_check: Str = embed "../test/cases/calibrated-check.out"
const calibrated_none: Str = embed "../test/cases/calibrated-none.out"

test "a calibrated report shows each reading, and counts ages from them" with scenarios {
  readings: List<Reading> = [reading(300, 93.7, 5.6), reading(500, 92.2, 5.1)]
  var hospital = calibrated_hospital((13, 86), (14, 93), readings)
  hospital.aging.years = [1.0, 5.0]
  with_tool(() => {
    expect run_on("check", json.encode(hospital))
      == CommandResult { exit_code: 1, stdout: calibrated_check }
  })
}

test "readings below the floor still calibrate, and earn no quote" with scenarios {
  readings: List<Reading> = [reading(300, 90, 6.1), reading(500, 87.3, 5.6)]
  with_tool(() => {
    expect run_on("check", json.encode(calibrated_hospital((8, 77), (9, 84), readings)))
      == CommandResult { exit_code: 1, stdout: calibrated_none }
  })
}

const calibrated_search: Str = embed "../test/cases/calibrated-search.out"
const calibrated_elsewhere: Str = embed "../test/cases/calibrated-elsewhere.out"

test "a calibrated search says that no reading has the best timing" with scenarios {
  readings: List<Reading> = [reading(300, 93.5, 6.2), reading(500, 91.6, 5.7)]
  var hospital = calibrated_hospital((15, 78), (16, 83), readings)
  shortest = Timing { vent: 56, purge: 16, equalize: 11 }
  hospital.controller.search = timing.Range { shortest, longest: Timing { ..shortest, vent: 57 } }
  hospital.need.l_per_min = 550
  hospital.aging.years = [3.0]
  with_tool(() => {
    expect run_on("search --exhaustive", json.encode(hospital))
      == CommandResult { exit_code: 0, stdout: calibrated_search }
  })
}

test "readings at other timings overrule the beds' cells, and leave the entered timing unread"
    with scenarios {
  readings: List<Reading> = [
    Reading { ..reading(400, 93.9, 6.3), timing: tuned },
    Reading { ..reading(700, 92, 5.8), timing: tuned },
    reading(450, 92.8, 4.7),
  ]
  var hospital = calibrated_hospital((12, 91), (13, 100), readings)
  hospital.beds.cells = 30
  hospital.controller.timing = Timing { vent: 64, purge: 20, equalize: 10 }
  with_tool(() => {
    expect run_on("check", json.encode(hospital))
      == CommandResult { exit_code: 0, stdout: calibrated_elsewhere }
  })
}

// The example with a flowmeter, and no ages.
fn metered_hospital(l_per_min_per_mark: plant.Flow) -> Plant {
  var hospital = samples.hospital()
  hospital.aging.years = []
  hospital.flowmeter = plant.Flowmeter { l_per_min_per_mark }
  hospital
}

fn expect_report(command: Str, hospital: Plant, exit_code: u8, stdout: Str) {
  with_tool(() => {
    expect run_on(command, json.encode(hospital)) == CommandResult { exit_code, stdout }
  })
}

const mark_check: Str = embed "../test/cases/mark-check.out"
const mark_halfway: Str = embed "../test/cases/mark-halfway.out"
const mark_both_timings: Str = embed "../test/cases/mark-both-timings.out"
const mark_calibrated: Str = embed "../test/cases/mark-calibrated.out"
const mark_dip: Str = embed "../test/cases/mark-dip.out"
const mark_too_coarse: Str = embed "../test/cases/mark-too-coarse.out"
const mark_no_output: Str = embed "../test/cases/mark-no-output.out"

test "a shortfall comes with the mark to set on the flowmeter" with scenarios {
  var hospital = metered_hospital(50)
  hospital.aging.years = [1.0, 5.0]
  expect_report("check", hospital, 1, mark_check)
}

test "halfway between two marks, the lower is given" with scenarios {
  var hospital = metered_hospital(10)
  hospital.controller.timing = Timing { vent: 64, purge: 40, equalize: 10 }
  expect_report("check", hospital, 1, mark_halfway)
}

test "each timing that's short gets its own mark" with scenarios {
  shortest = Timing { ..tuned, vent: 60 }
  var hospital = with_timings(metered_hospital(12.5), usual, shortest, Timing { ..tuned, vent: 61 })
  hospital.need.l_per_min = 650.5
  hospital.aging.years = [3.0]
  expect_report("search --exhaustive", hospital, 1, mark_both_timings)
}

test "a mark is for the calibrated plant, and follows the note on readings" with scenarios {
  readings: List<Reading> = [reading(300, 93.7, 5.6), reading(500, 92.2, 5.1)]
  entered = Timing { vent: 54, purge: 36, equalize: 8 }
  only = Timing { vent: 60, purge: 16, equalize: 11 }
  var hospital =
    with_timings(calibrated_hospital((13, 90), (13, 92), readings), entered, only, only)
  hospital.flowmeter = plant.Flowmeter { l_per_min_per_mark: 25 }
  expect_report("search", hospital, 0, mark_calibrated)
}

test "a mark comes before the warning of smaller draws" with scenarios {
  var hospital = metered_hospital(70)
  hospital.need.l_per_min = 900
  hospital.need.purity_percent = 95
  hospital.beds.cells = 40
  hospital.controller.timing = tuned
  expect_report("check", hospital, 1, mark_dip)
}

test "no mark will do if the nearest is 0, or is the first and fails" with scenarios {
  expect_report("check", metered_hospital(each<plant.Flow>(1000, 450)), 1, mark_too_coarse)
}

test "a timing with no output gets no mark" with scenarios {
  var hospital = metered_hospital(50)
  hospital.need.purity_percent = 99
  expect_report("check", hospital, 1, mark_no_output)
}

test "nobody is told to set a nearest mark that fails the floor" {
  expect check(metered_hospital(60)).text.contains(
    "Draw no more than 416.2 L/min\n"
      + "  Flowmeter: set 360.0 L/min at 93.34% oxygen and 4.78 bar gauge, which is 140.0 L/min short\n"
  )
}

test "a demand that's met gets no mark, even if it's only just met, or by venting a surplus" {
  (sample, demand) =
    each<(Plant, plant.Flow)>((samples.coarse_hospital(), 406.8), (samples.argon_hospital(), 10))
  var hospital = sample
  hospital.need.l_per_min = demand
  hospital.aging.years = []
  text = check(Plant { ..hospital, flowmeter: plant.Flowmeter { l_per_min_per_mark: 3 } }).text
  expect text.contains("Demand: met") and text == check(hospital).text
}

test "a bad flowmeter exits with 2, and prints no report" with scenarios {
  file = samples.hospital_file_with(`"aging":`, `"flowmeter": {"l_per_min_per_mark": 0}, "aging":`)
  with_tool(() => {
    expect run_on(each("check", "search"), file) == CommandResult {
      exit_code: 2,
      stderr: "oxyplant: \"flowmeter.l_per_min_per_mark\": must be from 0.1 to 10000000\n",
    }
  })
}

// Its gauge is down to the pipeline's pressure at 500 L/min, where the best match has 4.47 bar.
fn sagging_hospital() -> Plant {
  readings: List<Reading> = [reading(300, 93.65, 4.8), reading(500, 92.36, 4.3)]
  var hospital = calibrated_hospital((10, 97), (12, 100), readings)
  hospital.need = plant.Need { l_per_min: 540, purity_percent: 90, bar_gauge: 4.3 }
  hospital
}

const gauge_check: Str = embed "../test/cases/gauge-check.out"
const gauge_search: Str = embed "../test/cases/gauge-search.out"

test "a demand isn't met on pressure that the gauge didn't read" with scenarios {
  expect_report("check", sagging_hospital(), 1, gauge_check)
}

test "nor is that pressure counted on by a search, a mark or an age" with scenarios {
  var hospital = with_timings(sagging_hospital(), usual, usual, Timing { ..usual, vent: 52 })
  hospital.aging.years = [2.0]
  hospital.flowmeter = plant.Flowmeter { l_per_min_per_mark: 50 }
  expect_report("search --exhaustive", hospital, 0, gauge_search)
}

test "spare pressure gives the figures of a pipeline that's so much higher, even where nothing passes" {
  var spared = samples.coarse_hospital(), by_hand = samples.coarse_hospital()
  bar_gauge = each(5.25, 6.5)
  spared.need = plant.Need { ..spared.need, bar_gauge, spare_bar: 0.18 }
  by_hand.need.bar_gauge = bar_gauge + 0.18
  expect check(spared).text.lines()[1..] == check(by_hand).text.lines()[1..]
}

const beyond_readings: Str = embed "../test/cases/beyond-readings.out"
const at_largest_reading: Str = embed "../test/cases/at-largest-reading.out"

test "a demand that's met above all of the readings gets a caution, and one at the largest doesn't"
    with scenarios {
  readings: List<Reading> = [reading(50, 94.9, 6.5), reading(150, 94.8, 6.4)]
  var hospital = calibrated_hospital((17, 78), (22, 86), readings)
  (l_per_min, stdout) = each<(plant.Flow, Str)>((700, beyond_readings), (150, at_largest_reading))
  hospital.need = plant.Need { l_per_min, purity_percent: 90, bar_gauge: 3.0 }
  expect_report("check", hospital, 0, stdout)
}

const barely_in_reach: Str = embed "../test/cases/barely-in-reach.out"

test "an output that hangs on a tenth of a point of purity gets a warning" with scenarios {
  var hospital = samples.hospital()
  hospital.beds.cells = 20
  hospital.granules.nitrogen.rate_per_second = 0.92
  hospital.granules.oxygen.rate_per_second = 1.54
  hospital.granules.argon.rate_per_second = 1.54
  hospital.compressor.free_air_l_per_min = 20_000.0
  hospital.valves = plant.Valves {
    product_kv: 4.6,
    purge_kv: 2.7,
    equalize_kv: 96.0,
    vent_kv: 56.0,
  }

  hospital.receiver.litres = 570.0
  hospital.controller.timing = Timing { vent: 47, purge: 24, equalize: 8 }
  hospital.aging.years = []
  expect_report("check", hospital, 1, barely_in_reach)
}

test "each timing is warned about just when a report with the higher floor would lose over a tenth" {
  set_time_limit(120s)
  var hospital = with_timings(samples.coarse_hospital(), usual, tuned, tuned)

  // These floors run from well within reach to beyond it, first at one timing and then the other.
  hospital.need.purity_percent = plant.Percent.units(7600 + 20 * each(0..35))
  hospital.need.l_per_min = each<plant.Flow>(5, 2000)
  var stricter = copy hospital
  stricter.need.purity_percent += 0.1
  lines = search_timings(hospital, Effort { exhaustive: false }).text.lines()
  for (title, timing) in [("Entered timing", usual), ("Best timing", tuned)] {
    at = lines.find_where(line => line.starts_with(title)) else panic("both are reported")
    most = supply_at(hospital, timing).capacity.flow()
    left = supply_at(stricter, timing).capacity.flow()
    expect lines[at + 2].starts_with("  WARNING: the floor is barely within reach")
      == (10 * (most - left) > most)
  }
}

const two_bands_short: Str = embed "../test/cases/two-bands-short.out"
const two_bands_surplus: Str = embed "../test/cases/two-bands-surplus.out"

test "a second band of passing draws is found with a demand above it, or below it" with scenarios {
  var hospital = samples.two_band_hospital()
  hospital.flowmeter = plant.Flowmeter { l_per_min_per_mark: 100 }
  (l_per_min, exit_code, stdout) =
    each<(plant.Flow, u8, Str)>((110, 1, two_bands_short), (70, 0, two_bands_surplus))
  hospital.need.l_per_min = l_per_min
  expect_report("check", hospital, exit_code, stdout)
}
