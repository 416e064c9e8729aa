import ./model { State }
import ./rig { Rig }
import ./samples

test "a cycle is quoted only if it has both the purity and the pressure" {
  hospital = samples.coarse_hospital()
  rig = Rig.of(hospital)
  cycle =
    settle.settle(rig, hospital.controller.timing, 300, State.cold(rig)) else panic("it settles")
  (is_pure, purity_percent) = each((true, plant.Percent(75)), (false, plant.Percent(76)))
  (is_held, bar_gauge) = each((true, 4.0), (false, 6.0))
  need = Need { l_per_min: 300, purity_percent, bar_gauge }
  expect (Quote.of(cycle, need, rig.air_bar) is not none) == (is_pure and is_held)
  expect (margin(cycle, need, rig.air_bar) >= 0.0) == (is_pure and is_held)
}
