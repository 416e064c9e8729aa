import ./model { State }
import ./rig { Rig }
import ./samples

test "a cycle is quoted only if it has both the purity and the pressure" {
  hospital = samples.coarse_hospital()
  rig = Rig.of(hospital)
  cycle =
    settle.settle(rig, hospital.controller.timing, 300, State.cold(rig)) else panic("it settles")
  (is_pure, purity_percent) = each((true, plant.Percent(75)), (false, plant.Percent(76)))
  (is_held, bar_gauge) = each((true, 4.0), (false, 6.0))
  need = Need { l_per_min: 300, purity_percent, bar_gauge }
  expect (Quote.of(cycle, need) is not none) == (is_pure and is_held)
  expect (margin(cycle, need) >= 0.0) == (is_pure and is_held)
}

test "a cycle that didn't deliver its flow isn't quoted, however little is asked of it" {
  hospital = samples.coarse_hospital()
  rig = Rig.of(hospital)
  (flow, is_delivered) = each((Flow(500), true), (Flow(900), false), (Flow(5000), false))
  cycle =
    settle.settle(rig, hospital.controller.timing, flow, State.cold(rig)) else panic("it settles")
  need = Need { l_per_min: 300, purity_percent: 22, bar_gauge: 0.0 }
  expect is_pure_enough(cycle, need) and holds_pressure(cycle, need)
  expect (Quote.of(cycle, need) is not none) == is_delivered

  // Half a cycle takes 49 s, and a mole fills 22.414 litres.
  l_per_min = gas.total(cycle.run.delivered) * 22.414 * 60.0 / 49.0
  expect l_per_min.is_near(F64(flow), 0.01) == is_delivered
}
