import ./samples

fn complaint(piece: Str, replacement: Str) -> Text {
  _ = parse(samples.hospital_file_with(piece, replacement)) catch e { return "{e}" }
  "accepted"
}

test "the example is read" {
  hospital = samples.hospital()
  expect hospital.need == Need { l_per_min: 500, purity_percent: 93, bar_gauge: 4.2 }
  expect hospital.granules.nitrogen.uptake.size == 4
}

test "a number that makes no sense is refused, by name" {
  expect complaint(`"purity_percent": 93`, `"purity_percent": 0.93`)
    == `"need.purity_percent": must be a percentage above air's 21, and at most 100`
  expect complaint(`"l_per_min": 500`, `"l_per_min": 0`)
    == `"need.l_per_min": must be from 0.1 to 10000000`
  expect complaint(`"litres": 350`, `"litres": -350`)
    == `"beds.litres": must be from 0.0001 to 10000000`
  expect complaint(`"litres": 350`, `"litres": 1e999`) == `"beds.litres": is out of range`
  expect complaint(`"cells": 12`, `"cells": 0`) == `"beds.cells": must be 1 to 40`
  expect complaint(`"equalize": 8`, `"equalize": 8.5`)
    == `"controller.timing.equalize": must be a whole number`
}

test "a floor or a demand is never rounded" {
  expect complaint(`"purity_percent": 93`, `"purity_percent": 93.004`)
    == `"need.purity_percent": must have at most 2 digits after the point`
  expect complaint(`"l_per_min": 500`, `"l_per_min": 500.04`)
    == `"need.l_per_min": must have at most 1 digits after the point`
}

test "a misspelled name is refused" {
  expect complaint(`"celsius": 30`, `"celsius": 30, "celcius": 45`)
    == `"site": line 3: celcius isn't allowed here. Did you mean celsius?`
}

test "a floor is above air's purity, and no more than pure oxygen's" {
  (floor, is_allowed) = each(("21", false), ("21.01", true), ("100", true), ("100.01", false))
  answer = complaint(`"purity_percent": 93`, "\"purity_percent\": {floor}")
  expect (answer == "accepted") == is_allowed
}

test "a number that would flatter the plant by being negative is refused" {
  (section, field, value, range) = each(
    ("need", "bar_gauge", "4.2", "must be from 0 to 100"),
    ("valves", "purge_kv", "2", "must be from 0 to 100000"),
    ("aging", "capacity_loss_percent_per_year", "3", "must be at least 0, and below 100"),
    ("aging", "rate_loss_percent_per_year", "2", "must be at least 0, and below 100"),
  )
  expect complaint("\"{field}\": {value}", "\"{field}\": -0.01") == "\"{section}.{field}\": {range}"
  expect complaint("[1, 3, 5, 10]", "[1, -0.01]").ends_with("must be from 0 to 100")
}

test "the working percentage can't be entered for the beds" {
  expect samples.hospital().beds.working_percent == 100
  expect complaint(`"cells": 12`, `"cells": 12, "working_percent": 90`)
    == `"beds": line 4: the name at column 82 isn't allowed here`
}
