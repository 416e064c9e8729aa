import ./samples

fn complaint(piece: Str, replacement: Str) -> Text {
  _ = parse(samples.hospital_file_with(piece, replacement)) catch e { return "{e}" }
  "accepted"
}

test "the example is read" {
  hospital = samples.hospital()
  expect hospital.need == Need { l_per_min: 500, purity_percent: 93, bar_gauge: 4.2 }
  expect hospital.granules.nitrogen.uptake.size == 4
}

test "a number that makes no sense is refused, by name" {
  expect complaint(`"purity_percent": 93`, `"purity_percent": 0.93`)
    == `"need.purity_percent": must be a percentage above air's 21, and at most 100`
  expect complaint(`"l_per_min": 500`, `"l_per_min": 0`)
    == `"need.l_per_min": must be from 0.1 to 10000000`
  expect complaint(`"litres": 350`, `"litres": -350`)
    == `"beds.litres": must be from 0.0001 to 10000000`
  expect complaint(`"litres": 350`, `"litres": 1e999`) == `"beds.litres": is out of range`
  expect complaint(`"cells": 12`, `"cells": 0`) == `"beds.cells": must be 1 to 40`
  expect complaint(`"equalize": 8`, `"equalize": 8.5`)
    == `"controller.timing.equalize": must be a whole number`
}

test "a floor or a demand is never rounded" {
  expect complaint(`"purity_percent": 93`, `"purity_percent": 93.004`)
    == `"need.purity_percent": must have at most 2 digits after the point`
  expect complaint(`"l_per_min": 500`, `"l_per_min": 500.04`)
    == `"need.l_per_min": must have at most 1 digits after the point`
}

test "a misspelled name is refused" {
  expect complaint(`"celsius": 30`, `"celsius": 30, "celcius": 45`)
    == `"site": line 3: celcius isn't allowed here. Did you mean celsius?`
}

test "a floor is above air's purity, and no more than pure oxygen's" {
  (floor, is_allowed) = each(("21", false), ("21.01", true), ("100", true), ("100.01", false))
  answer = complaint(`"purity_percent": 93`, "\"purity_percent\": {floor}")
  expect (answer == "accepted") == is_allowed
}

test "a number that would flatter the plant by being negative is refused" {
  (section, field, value, range) = each(
    ("need", "bar_gauge", "4.2", "must be from 0 to 100"),
    ("valves", "purge_kv", "2", "must be from 0 to 100000"),
    ("aging", "capacity_loss_percent_per_year", "3", "must be at least 0, and below 100"),
    ("aging", "rate_loss_percent_per_year", "2", "must be at least 0, and below 100"),
  )
  expect complaint("\"{field}\": {value}", "\"{field}\": -0.01") == "\"{section}.{field}\": {range}"
  expect complaint("[1, 3, 5, 10]", "[1, -0.01]").ends_with("must be from 0 to 100")
}

test "the working percentage can't be entered for the beds" {
  expect samples.hospital().beds.working_percent == 100
  expect complaint(`"cells": 12`, `"cells": 12, "working_percent": 90`)
    == `"beds": line 4: the name at column 82 isn't allowed here`
}

test "nor can the spare pressure for the need" {
  expect samples.hospital().need.spare_bar == 0
  expect complaint(`"bar_gauge": 4.2`, `"bar_gauge": 4.2, "spare_bar": -1`)
    .ends_with("isn't allowed here")
}

const good_section: Str = `
  {"least": {"cells": 8, "working_percent": 60}, "most": {"cells": 24, "working_percent": 99},
   "readings": [
    {"timing": {"vent": 5, "purge": 0, "equalize": 99},
     "l_per_min": 300, "purity_percent": 93.7, "bar_gauge": 5.6},
    {"timing": {"vent": 50, "purge": 40, "equalize": 8},
     "l_per_min": 500, "purity_percent": 92.2, "bar_gauge": 5.1}]}
  `

fn section_complaint(text: Str) -> Text {
  complaint(`"aging":`, "\"calibration\": {text}, \"aging\":")
}

fn complaint_in_section(piece: Str, replacement: Str) -> Text {
  require good_section.count(piece) == 1

  section_complaint(good_section.replace(piece, replacement))
}

test "a calibration may go right up to each limit" {
  (piece, replacement) = each(
    (`"cells": 8`, `"cells": 1`),
    (`"cells": 8`, `"cells": 24`),
    (`"cells": 24`, `"cells": 40`),
    (": 60", ": 1"),
    (": 60", ": 99"),
    (`"working_percent": 99`, `"working_percent": 100`),
    (": 300", ": 499.9"),
    ("93.7", "21.01"),
    ("93.7", "100"),
    ("5.6", "4.2"),
    ("5.6", "100"),
  )
  expect complaint_in_section(piece, replacement) == "accepted"
}

test "a bad calibration is refused, by name" {
  (piece, replacement, place, reason) = each(
    (`"cells": 8`, `"cells": 0`, ".least.cells", "must be 1 to 40"),
    (`"cells": 24`, `"cells": 41`, ".most.cells", "must be 1 to 40"),
    (": 60", ": 0", ".least.working_percent", "must be 1 to 100"),
    (": 60", ": 101", ".least.working_percent", "must be 1 to 100"),
    (": 60", ": 60.5", ".least.working_percent", "must be a whole number"),
    (`"cells": 8`, `"cells": 25`, "", "has a least that's above its most"),
    (": 60", ": 100", "", "has a least that's above its most"),
    (": 300", ": 500.0", ".readings", "needs two different draws or more"),
    (": 300", ": 0", ".readings[0].l_per_min", "must be from 0.1 to 10000000"),
    (": 300", ": 300.05", ".readings[0].l_per_min", "must have at most 1 digits after the point"),
    (
      "93.7",
      "21",
      ".readings[0].purity_percent",
      "must be a percentage above air's 21, and at most 100",
    ),
    ("93.7", "93.705", ".readings[0].purity_percent", "must have at most 2 digits after the point"),
    ("5.6", "5.605", ".readings[0].bar_gauge", "must have at most 2 digits after the point"),
    ("5.6", "100.01", ".readings[0].bar_gauge", "must be from 0 to 100"),
    (
      "5.1",
      "4.19",
      ".readings[1].bar_gauge",
      "is below the pipeline's pressure, in need.bar_gauge",
    ),
    (`, "bar_gauge": 5.1`, "", ".readings[1].bar_gauge", "is needed"),
    (
      `"vent": 5,`,
      `"vent": 0,`,
      ".readings[0].timing",
      "vent and purge can't both be 0, or no bed would be fed",
    ),
  )
  expect complaint_in_section(piece, replacement) == "\"calibration{place}\": {reason}"
}

test "a calibration with no readings, or of the wrong shape, isn't taken for none" {
  no_readings = good_section.cut('[').0 + "[]}"
  text = each(no_readings, "null", `{}`, "[]", "5", good_section.replace("least", "lest"))
  expect section_complaint(text).starts_with(`"calibration`)
}

test "a reading at just the pipeline's pressure is allowed, whatever that is" {
  for hundredths in 0..=10_000 {
    bar = Bar.units(hundredths)
    expect F64(bar) == json.decode<F64>("{bar}")
  }
}

fn flowmeter_complaint(text: Str) -> Text {
  complaint(`"aging":`, "\"flowmeter\": {text}, \"aging\":")
}

test "a flowmeter's marks have the limits of the demand" {
  (spacing, is_allowed) = each(
    ("0.1", true),
    ("10000000", true),
    ("0", false),
    ("-50", false),
    ("12.55", false),
    ("10000000.1", false),
    ("null", false),
  )
  answer = flowmeter_complaint("\{\"l_per_min_per_mark\": {spacing}}")
  expect if is_allowed { answer == "accepted" } else { answer.starts_with(`"flowmeter.l_per_min`) }
}

test "a flowmeter of the wrong shape isn't taken for none" {
  text = each("null", `{}`, "[]", "50", `{"l_per_min_per_mark": 50, "marks": 9}`)
  expect flowmeter_complaint(text).starts_with(`"flowmeter`)
}
