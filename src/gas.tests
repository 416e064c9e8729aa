fn normal_m3_per_hour(upstream: F64, downstream: F64) -> F64 {
  conductance = Valve.of_kv(1.0, kelvin(20.0)).conductance(upstream, downstream)
  conductance * (upstream - downstream) * 22.414 * 3.6
}

expect total(air).is_near(1.0, 1e-12)
expect moles_per_bar(22.414, kelvin(0.0)).is_near(1.0 / 1.01325, 1e-5)
expect moles_per_second(22.414 * 60.0).is_near(1.0, 1e-5)

// Worked by hand: 514 * sqrt(1 * 6 / (1.293 * 293.15)), and 257 * 7 / sqrt(1.293 * 293.15).
test "a valve follows the Kv formula, and chokes" {
  expect normal_m3_per_hour(7.0, 6.0).is_near(64.67, 0.1)
  expect normal_m3_per_hour(6.0, 7.0).is_near(-64.67, 0.1)
  expect normal_m3_per_hour(7.0, each(3.5, 1.0)).is_near(92.40, 0.1)
  expect normal_m3_per_hour(7.0, 7.0) == 0.0
}
