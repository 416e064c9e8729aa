import ./aging { Uncut }
import ./rig { Rig }
import ./samples
import ./search { Tuned }

fn supply_of(plant: Plant) -> Supply {
  supply.assess(Rig.of(plant), plant.need, plant.controller.timing)
}

fn with_demand(take plant: Plant, demand: plant.Flow) -> Supply {
  plant.need.l_per_min = demand
  supply_of(plant)
}

fn tuned_at_own_timing(plant: Plant) -> Tuned {
  only = plant.controller.timing
  search.tune(
    Rig.of(plant),
    plant.need,
    timing.Range { shortest: only, longest: only },
    only,
    false,
  )
}

test percent {
  0.929_999 => "92.99%"
  0.930_001 => "93.00%"
  1.0       => "100.00%"
}

test rounded_down {
  4.199_9 => "4.19"
  4.200_1 => "4.20"
  -0.001  => "-0.01"
}

test "the aging tables call a demand plainly met only if it passes by itself" {
  expect demand_cell(with_demand(samples.argon_hospital(), 10)) == "met only with a surplus"
  expect demand_cell(with_demand(samples.coarse_hospital(), 406.7)) == "met"
  expect demand_cell(with_demand(samples.coarse_hospital(), 406.8)) == "met"
  expect demand_cell(with_demand(samples.coarse_hospital(), 406.9)) == "SHORT by 0.1"
}

test "the smallest shortfall is reported" {
  expect verdict(with_demand(samples.coarse_hospital(), 406.9))
    == "SHORTFALL of 0.1 L/min. Draw no more than 406.8 L/min"
}

test "an uncut draw is marked by whether it passes, and has no figures if it didn't settle" {
  (uncut, cell) = each(
    (some(Uncut { purity: 0.93999, bar_gauge: 4.209, passes: true }), "93.99%, 4.20 bar, passes"),
    (some(Uncut { purity: 0.93999, bar_gauge: 4.199, passes: false }), "93.99%, 4.19 bar, FAILS"),
    (none, "didn't settle"),
  )
  supply = supply_of(samples.coarse_hospital())
  expect uncut_cell(Outlook { years: 1.0, capacity_left: 0.9, supply, uncut }) == cell
}

test "the uptake that's left includes the share of the granules that work" {
  var hospital = samples.coarse_hospital()
  hospital.beds.working_percent = 91
  supply = supply_of(hospital)
  outlook = Outlook { years: 1.0, capacity_left: 0.97, supply, uncut: none }
  expect aging_table(hospital, supply, [outlook]).lines()[3].starts_with("      1          88%  ")
}

test "the schedule leaves out a step of no ticks" {
  var hospital = samples.coarse_hospital()
  hospital.controller.timing = Timing { vent: 70, purge: 0, equalize: 12 }
  hospital.need.purity_percent = 50
  rows =
    settled_cycle(supply_of(hospital)).lines()[3..8].map(row => row.words().list()[..3].join(" "))
  expect rows == [
    "0-70 feed vent",
    "70-82 equalize equalize",
    "82-152 vent feed",
    "152-164 equalize equalize",
    "Oxygen % in",
  ]
}

test "no timing or flow is offered for an age at which nothing passes" {
  var hospital = samples.coarse_hospital()
  hospital.need.purity_percent = 93
  tuned = tuned_at_own_timing(hospital)
  expect retimed_table([Retimed { years: 5.0, best: tuned, entered_flow: 0 }])
    .ends_with("5  none passes        none  SHORT by 500.0\n")
}

// One draw doesn't settle, and the demand is beyond the largest that passed.
fn partly_settled() -> Supply {
  var hospital = samples.trickle_hospital()
  hospital.controller.tick_seconds = 10.0
  hospital.need.bar_gauge = 4.2
  with_demand(hospital, 5000)
}

test "a draw that's left out is mentioned, even though another passed" {
  supply = partly_settled()
  expect supply.capacity.best is not none and not supply.is_demand_unsettled
  expect summary("Entered timing", samples.hospital(), supply)
    .ends_with("  Left out: 1 draw at which the cycle didn't settle\n")
  outlook = Outlook { years: 1.0, capacity_left: 0.9, supply, uncut: none }
  expect aging_table(samples.hospital(), supply, [outlook]).contains("(some draws didn't settle)")
}

test "an age's new timing is marked if only the demand's own cycle didn't settle" {
  tuned = tuned_at_own_timing(samples.trickle_hospital())
  expect tuned.search.unsettled() == 0
  expect retimed_table([Retimed { years: 5.0, best: tuned, entered_flow: 0 }])
    .contains("(some draws didn't settle)")
}

// The best line through (1, 1) and (2, 2.4) misses by 9.8%, and with (2, 2.5) by 12.2%.
test "each gas's curve gets a warning once it misses a point by over 10%" {
  (second, is_warned) = each((2.4, false), (2.5, true))
  points: uptake.Points = [
    uptake.Point { bar: 1.0, mol_per_kg: 1.0 },
    uptake.Point { bar: 2.0, mol_per_kg: second },
  ]
  var hospital = samples.hospital()
  name = each("nitrogen", "oxygen", "argon")
  match name {
    "nitrogen" => hospital.granules.nitrogen.uptake = points
    "oxygen" => hospital.granules.oxygen.uptake = points
    else => hospital.granules.argon.uptake = points
  }

  warning = "WARNING: the curve fitted for {name} misses one of its points by 12%."
  expect heading(hospital).lines()[2..].join("\n") == if is_warned { warning } else { "" }
}

test "each row at whose age the entered timing gives more gets a warning, in the rows' order" {
  best = tuned_at_own_timing(samples.coarse_hospital())
  expect best.supply.capacity.flow() == 406.8

  ages: List<Retimed> = [
    Retimed { years: 7.0, best, entered_flow: 406.9 },
    Retimed { years: 1.0, best, entered_flow: 406.8 },
    Retimed { years: 0.5, best, entered_flow: 500 },
    Retimed { years: 2.0, best, entered_flow: 0 },
    Retimed { years: 7.0, best, entered_flow: 406.9 },
  ]
  expect retimed_table(ages)
    .ends_with("SHORT by 93.2\n" + age_warning(7.0) + age_warning(0.5) + age_warning(7.0))
}

test "the model's figures at a reading are rounded down, and one cell isn't cells" {
  var hospital = samples.hospital()
  hospital.beds.cells = 1
  modeled = Comparison { reading: samples.reading(0.1, 60, 5), purity: 0.599_99, bar_gauge: 5.199 }
  expect calibrated(hospital, [modeled])
    == "\nCalibrated: 1 cell, with 100% of the granules working\n"
      + "  vent 50, purge 40, equalize 8 at 0.1 L/min: read 60.00% and 5.00 bar, model 59.99% and 5.19 bar\n"
}

test "a timing is read if any one reading has all of its steps, and else that follows the demand" {
  supply = partly_settled()
  own = supply.capacity.timing
  (second, is_read) = each(
    (own, true),
    (Timing { ..own, vent: own.vent + 1 }, false),
    (Timing { ..own, purge: own.purge + 1 }, false),
    (Timing { ..own, equalize: own.equalize + 1 }, false),
  )
  hospital = samples.calibrated_hospital((1, 1), (1, 1), [
    plant.Reading { ..samples.reading(300, 93, 5), timing: Timing { ..own, vent: 1 } },
    plant.Reading { ..samples.reading(500, 92, 5), timing: second },
  ])
  lines = summary("Entered timing", hospital, supply).lines()
  note = if is_read { beyond_note } else { unread_note }
  expect lines[3].starts_with("  Demand: ")
  expect lines[4..].join("\n") == "{note}  Left out: 1 draw at which the cycle didn't settle"
}

test "a mark comes between the demand and the draws that were left out" {
  var hospital = samples.hospital()
  hospital.flowmeter = plant.Flowmeter { l_per_min_per_mark: 100 }
  expect summary("Entered timing", hospital, partly_settled()).ends_with(
    "Draw no more than 567.4 L/min\n"
      + "  Flowmeter: set 500.0 L/min at 30.77% oxygen and 6.49 bar gauge, which is 4500.0 L/min short\n"
      + "  Left out: 1 draw at which the cycle didn't settle\n"
  )
}

test "the caution goes by the draw that's advised, and by the largest reading at its own timing" {
  // The demand is met, short, and met only by venting a surplus.
  supply = each(
    with_demand(samples.coarse_hospital(), 100),
    with_demand(samples.coarse_hospital(), 900),
    with_demand(samples.argon_hospital(), 10),
  )
  advised = supply.running else panic("a draw passes")
  own = supply.capacity.timing
  (largest, note) = each((advised.flow(), ""), (advised.flow() - 0.1, beyond_note))
  var readings: List<Reading> = [
    Reading { ..samples.reading(5000, 93, 5), timing: Timing { ..own, vent: 1 } },
    Reading { ..samples.reading(largest, 93, 5), timing: own },
    Reading { ..samples.reading(20, 93, 5), timing: own },
  ]
  if each(false, true) { readings.reverse() }
  expect reading_note(readings, supply) == note
}

test "a timing with no output advises no draw to caution about" {
  var hospital = samples.coarse_hospital()
  hospital.need.purity_percent = 93
  expect reading_note([samples.reading(20, 93, 5)], supply_of(hospital)) == ""
}
