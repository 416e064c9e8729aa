import ./plant { Plant }
import ./reference { Reference }
import ./samples

fn settle_plant(plant: Plant, flow: Flow) -> Settled? {
  rig = Rig.of(plant)
  settle(rig, plant.controller.timing, flow, State.cold(rig))
}

test "the answer is where the reference plant ends up, when it's just left running" {
  set_time_limit(120s)
  var hospital = samples.coarse_hospital()
  hospital.receiver.litres = 400.0
  hospital.need.bar_gauge = 3.0
  cycle = settle_plant(hospital, 400) else panic("it settles")
  var slow = Reference(hospital)
  for _ in 0..30 { slow.run_cycle(400.0) }
  expect cycle.run.lowest_purity.is_near(slow.lowest_purity, 0.003)
  expect cycle.run.lowest_bar.is_near(slow.lowest_bar, 0.03)
}

test "a settled cycle stays put for hundreds more" {
  var hospital = samples.coarse_hospital()
  hospital.receiver.litres = each(20.0, 1500.0, 100_000.0)
  cycle = settle_plant(hospital, 300) else panic("it settles")
  rig = Rig.of(hospital)
  var run = cycle.run
  for _ in 0..400 {
    run = model.run_half_cycle(rig, cycle.timing, gas.moles_per_second(300.0), run.state)
  }

  expect run.lowest_purity.is_near(cycle.run.lowest_purity, 2e-5)
  expect run.lowest_bar.is_near(cycle.run.lowest_bar, 2e-4)
}

test "tiny and huge draws, receivers and cycles all settle" {
  var hospital = samples.coarse_hospital()
  hospital.receiver.litres = each(20.0, 1500.0, 100_000.0)
  hospital.controller.timing = each(
    Timing { vent: 5, purge: 5, equalize: 2 },
    Timing { vent: 200, purge: 0, equalize: 0 },
    Timing { vent: 0, purge: 100, equalize: 20 },
  )
  expect settle_plant(hospital, each(Flow.units(1), Flow(100), Flow(1500))) is not none
}

test "a vast receiver that's living off its store hasn't settled" {
  var hospital = samples.coarse_hospital()
  hospital.receiver.litres = 10_000_000.0
  hospital.valves.product_kv = 0.0
  rig = Rig.of(hospital)
  var state = State.cold(rig)
  state.receiver = gas.scaled([0.0, 1.0, 0.0], 7.0 * rig.receiver_room)
  for _ in 0..100 {
    state = model.run_half_cycle(rig, hospital.controller.timing, 0.01, state).state
  }

  run = model.run_half_cycle(rig, hospital.controller.timing, 0.01, state)
  expect run.lowest_purity == 1.0 and run.lowest_bar > 6.99
  expect moles_astray(state, run) >= gas.total(run.delivered)
}

test "a cycle too short to move a measurable amount of gas isn't called settled" {
  var hospital = samples.coarse_hospital()
  hospital.receiver.litres = 10_000_000.0
  hospital.controller.tick_seconds = 0.0001
  hospital.controller.timing = Timing { vent: 1, purge: 0, equalize: 0 }
  expect settle_plant(hospital, 0.1) is none
}

test "dense granules that take up nitrogen fastest don't oscillate" {
  var dense = samples.hospital()
  dense.beds = plant.Beds { litres: 138.0, granules_kg: 598.0, void_fraction: 0.6, cells: 2 }
  dense.compressor = plant.Compressor { free_air_l_per_min: 15_300.0, max_bar_gauge: 4.9 }
  dense.granules.nitrogen.rate_per_second = 2.2
  dense.granules.oxygen.rate_per_second = 1.0
  dense.controller.timing = Timing { vent: 200, purge: 48, equalize: 24 }
  cycle = settle_plant(dense, each(Flow(10), Flow(500))) else panic("it settles")
  expect cycle.run.stage_ends.all(ends => ends.fed < Rig.of(dense).max_bar + 0.02)
}

// Moves of a few whole moles, which floats add up exactly.
type Move = [i8; 3]

fn moved(amounts: PerGas, move: Move) -> PerGas { gas.for_each_gas(g => amounts[g] + F64(move[g])) }

test "every mole that moves counts as astray, and opposite moves don't cancel" (
  free: [Move; 4],
  held: [Move; 4],
  receiver: Move,
  lost: Move,
) {
  plenty: PerGas = [1000.0, 2000.0, 3000.0]
  start = State { cells: List.filled(4, Cell { free: plenty, held: plenty }), receiver: plenty }
  cells =
    List.filled_by(4, at => Cell { free: moved(plenty, free[at]), held: moved(plenty, held[at]) })
  run = HalfCycle {
    state: State { cells, receiver: moved(plenty, receiver) },
    fed: moved([700.0, 800.0, 900.0], lost),
    vented: [600.0, 300.0, 700.0],
    delivered: [100.0, 500.0, 200.0],
  }

  moves = free[..] + held + [receiver, lost]
  expect moles_astray(start, run) == F64(moves.sum(move => move.sum(moles => Int(moles).abs())))
}

test "a cycle whose beds are still moving isn't called settled" {
  hospital = samples.coarse_hospital()
  cycle = settle_plant(hospital, 300) else panic("it settles")
  slack = 0.00001 * gas.total(cycle.run.delivered)
  expect moles_astray(cycle.start, cycle.run) <= slack

  // Gas that only moves along a bed leaves the receiver and each gas's balance as they were.
  var run = copy cycle.run
  run.state.cells[0].held[gas.nitrogen] -= 2.0 * slack
  run.state.cells[1].held[gas.nitrogen] += 2.0 * slack
  expect moles_astray(cycle.start, run) > slack
}

test "a plant that's nothing like the example ends up where the reference does" {
  set_time_limit(120s)
  hill = samples.hill_hospital()
  cycle = settle_plant(hill, 100) else panic("it settles")
  var slow = Reference(hill)
  for _ in 0..40 { slow.run_cycle(100.0) }  // After 20 it's still gaining purity.
  expect cycle.run.lowest_purity.is_near(slow.lowest_purity, 0.001)
  expect cycle.run.lowest_bar.is_near(slow.lowest_bar, 0.03)
  for g in 0..3 {
    expect (cycle.run.state.receiver[g] / slow.receiver[g]).is_near(1.0, 0.02)
    for at in 0..3 {
      expect (cycle.run.state.cells[at].held[g] / slow.beds[0].held[at][g]).is_near(1.0, 0.02)
      expect (cycle.run.state.cells[5 - at].held[g] / slow.beds[1].held[at][g]).is_near(1.0, 0.02)
    }
  }
}

test "granules that take up nitrogen five times as fast as oxygen end up where the reference does" {
  set_time_limit(120s)
  var brisk = samples.coarse_hospital()
  brisk.beds.void_fraction = 0.4
  brisk.granules.nitrogen.rate_per_second = 5.0
  brisk.granules.oxygen.rate_per_second = 1.0
  brisk.granules.argon.rate_per_second = 1.0
  brisk.receiver.litres = 400.0
  brisk.need.bar_gauge = 3.0
  cycle = settle_plant(brisk, 400) else panic("it settles")
  var slow = Reference(brisk)
  for _ in 0..30 { slow.run_cycle(400.0) }
  expect cycle.run.lowest_purity.is_near(slow.lowest_purity, 0.003)
  expect cycle.run.lowest_bar.is_near(slow.lowest_bar, 0.03)
}
