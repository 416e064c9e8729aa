import ./samples

test "a bed of pure nitrogen holds what the data sheet says" {
  rig = Rig.of(samples.hospital())
  held = rig.held_at_rest([3.0 * rig.cell_room, 0.0, 0.0])
  expect (held[gas.nitrogen] * 12.0 / 225.0).is_near(1.3, 0.01)
}

test "nitrogen crowds oxygen out" {
  rig = Rig.of(samples.hospital())
  alone = rig.held_at_rest([0.0, rig.cell_room, 0.0])
  crowded = rig.held_at_rest([5.0 * rig.cell_room, rig.cell_room, 0.0])
  expect crowded[gas.oxygen] < 0.7 * alone[gas.oxygen]
}

test "a compressor in the hills takes in less air" {
  var hospital = samples.hospital()
  expect Rig.of(hospital).compressor.is_near(5.892, 0.001)
  hospital.site.air_bar = 0.66
  expect Rig.of(hospital).compressor.is_near(3.928, 0.001)
  expect Rig.of(hospital).pipeline_bar.is_near(4.86, 1e-9)
}
