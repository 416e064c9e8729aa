import json

test "bed B repeats bed A half a cycle later" {
  slots = Timing { vent: 5, purge: 20, equalize: 2 }.schedule()
  expect slots.map(slot => "{slot.start}-{slot.end} {slot.bed_a.name} {slot.bed_b.name}") == [
    "0-5 feed vent",
    "5-25 feed purge",
    "25-27 equalize equalize",
    "27-32 vent feed",
    "32-52 purge feed",
    "52-54 equalize equalize",
  ]
}

test "a timing is whole ticks, and feeds a bed" {
  expect json.try_decode<Timing>(`{"vent": 0, "purge": 1, "equalize": 0}`) is not none
  expect json.try_decode<Timing>(`{"vent": 2.5, "purge": 1, "equalize": 0}`) is none
  expect json.try_decode<Timing>(`{"vent": -1, "purge": 3, "equalize": 0}`) is none
  expect json.try_decode<Timing>(`{"vent": 0, "purge": 0, "equalize": 4}`) is none
}
