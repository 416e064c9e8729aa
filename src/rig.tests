import ./samples

test "a bed of pure nitrogen holds what the data sheet says" {
  rig = Rig.of(samples.hospital())
  held = rig.held_at_rest([3.0 * rig.cell_room, 0.0, 0.0])
  expect (held[gas.nitrogen] * 12.0 / 225.0).is_near(1.3, 0.01)
}

test "nitrogen crowds oxygen out" {
  rig = Rig.of(samples.hospital())
  alone = rig.held_at_rest([0.0, rig.cell_room, 0.0])
  crowded = rig.held_at_rest([5.0 * rig.cell_room, rig.cell_room, 0.0])
  expect crowded[gas.oxygen] < 0.7 * alone[gas.oxygen]
}

test "a compressor in the hills takes in less air" {
  var hospital = samples.hospital()
  expect Rig.of(hospital).compressor.is_near(5.892, 0.001)
  hospital.site.air_bar = 0.66
  expect Rig.of(hospital).compressor.is_near(3.928, 0.001)
  expect Rig.of(hospital).pipeline_bar.is_near(4.86, 1e-9)
}

// Worked by hand, at 258.15 K, where a litre holds 0.046590 moles for each bar.
test "the rig takes each number from its own field" {
  hill = samples.hill_hospital()
  rig = Rig.of(hill)
  expect rig.cell_room.is_near(1.3977, 0.0001) and rig.receiver_room.is_near(6.9885, 0.0001)
  expect rig.compressor.is_near(3.5874, 0.0001)
  expect rig.air_bar == 0.66 and rig.max_bar.is_near(4.66, 1e-9) and rig.tick_seconds == 0.4
  expect rig.rate == [0.7, 1.5, 0.1]
  valves = [rig.product_valve, rig.purge_valve, rig.equalize_valve, rig.vent_valve]
  for at, kv in [3.0, 1.2, 4.0, 25.0] {
    expect (
      valves[at].conductance(5.0, 4.0) / Valve.of_kv(kv, 258.15).conductance(5.0, 4.0)
    ).is_near(1.0, 1e-9)
  }
}

test "granules that don't work count as missing, and leave no more room for gas" {
  var worn = samples.hospital(), lighter = samples.hospital()
  worn.beds.working_percent = 75
  lighter.beds.granules_kg = 168.75
  expect Rig.of(worn) == Rig.of(lighter)
}
