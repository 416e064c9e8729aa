import ./reference { Reference }
import ./samples

fn stored(state: State, g: Int) -> F64 {
  state.cells.sum(cell => cell.free[g] + cell.held[g]) + state.receiver[g]
}

// Each of these multiplies one of the example's numbers by a power of ten.
type Scale = Int where -3 <= it <= 3
type ShortTicks = Int where 0 <= it <= 300
type FewCells = Int where 1 <= it <= 4

data Scales {
  bed: Scale,
  granules: Scale,
  rate: Scale,
  compressor: Scale,
  product: Scale,
  purge: Scale,
  equalize: Scale,
  vent: Scale,
  receiver: Scale,
  tick: Scale,
  draw: Scale,
}

fn times(scale: Scale) -> F64 { F64(10).powi(scale) }

fn odd_rig(cells: FewCells, scales: Scales) -> Rig {
  var odd = samples.hospital()
  odd.beds.cells = cells
  odd.beds.litres *= times(scales.bed)
  odd.beds.granules_kg *= times(scales.granules)
  odd.granules.nitrogen.rate_per_second *= times(scales.rate)
  odd.compressor.free_air_l_per_min *= times(scales.compressor)
  odd.valves.product_kv *= times(scales.product)
  odd.valves.purge_kv *= times(scales.purge)
  odd.valves.equalize_kv *= times(scales.equalize)
  odd.valves.vent_kv *= times(scales.vent)
  odd.receiver.litres *= times(scales.receiver)
  odd.controller.tick_seconds *= times(scales.tick)
  Rig.of(odd)
}

fn expect_gas_conserved(rig: Rig, timing: Timing, draw: F64) {
  var state = State.cold(rig)
  for _ in 0..3 {
    run = run_half_cycle(rig, timing, draw, state)
    for g in 0..3 {
      before = stored(state, g) + run.fed[g]
      after = stored(run.state, g) + run.vented[g] + run.delivered[g]
      expect after.is_near(before, 1e-9 * before)
      expect run.state.cells.all(cell => cell.free[g] >= 0.0 and cell.held[g] >= 0.0)
      expect run.state.receiver[g] >= 0.0
    }

    state = run.state
  }
}

test "no gas is made or lost, and no amount goes below zero, in any plant" (
  cells: FewCells,
  scales: Scales,
  vent: ShortTicks,
  purge: ShortTicks,
  equalize: ShortTicks,
) {
  timing = Timing { vent, purge: max(purge, 1 - vent), equalize }
  expect_gas_conserved(odd_rig(cells, scales), timing, 0.4 * times(scales.draw))
}

test "no amount goes below zero when the valves and the compressor dwarf the bed" {
  scales = Scales {
    bed: -3,
    granules: -1,
    rate: 3,
    compressor: 2,
    product: 0,
    purge: 2,
    equalize: 3,
    vent: 2,
    receiver: 0,
    tick: 0,
    draw: 0,
  }

  expect_gas_conserved(odd_rig(1, scales), Timing { vent: 0, purge: 1, equalize: 1 }, 0.4)
}

test "granules that can't tell the gases apart deliver plain air" {
  var blind = samples.coarse_hospital()
  blind.granules.oxygen = blind.granules.nitrogen
  blind.granules.argon = blind.granules.nitrogen
  rig = Rig.of(blind)
  var state = State.cold(rig)
  for _ in 0..6 {
    state = run_half_cycle(rig, blind.controller.timing, 0.3, state).state
  }

  expect gas.oxygen_share(state.receiver).is_near(0.2095, 1e-9)
}

test "the hospital gets its whole draw only while the pressure holds" {
  hospital = samples.coarse_hospital()
  rig = Rig.of(hospital)
  var full = State.cold(rig)
  full.receiver = gas.scaled(full.receiver, 1.4)
  easy = run_half_cycle(rig, hospital.controller.timing, 0.1, full)
  expect easy.lowest_bar >= rig.pipeline_bar and gas.total(easy.delivered).is_near(4.9, 1e-9)
  hard = run_half_cycle(rig, hospital.controller.timing, 5.0, full)
  expect hard.lowest_bar < rig.pipeline_bar and gas.total(hard.delivered) < 240.0
}

test "a start from cold follows the reference plant, in both beds" {
  var hospital = samples.coarse_hospital()
  hospital.need.bar_gauge = 0.0
  hospital.controller.timing = each(
    Timing { vent: 50, purge: 40, equalize: 8 },
    Timing { vent: 0, purge: 60, equalize: 0 },
    Timing { vent: 120, purge: 0, equalize: 20 },
  )
  rig = Rig.of(hospital)
  var slow = Reference(hospital), state = State.cold(rig)
  for _ in 0..3 {
    slow.run_cycle(0.0)
    for _ in 0..2 {
      state = run_half_cycle(rig, hospital.controller.timing, 0.0, state).state
    }
  }

  ends = state.pressures(rig)
  expect ends.fed.is_near(slow.bed_bar(0), 0.03) and ends.resting.is_near(slow.bed_bar(1), 0.03)
  for g in 0..3 {
    expect (state.receiver[g] / slow.receiver[g]).is_near(1.0, 0.01)
    for at in 0..3 {
      expect (state.cells[at].held[g] / slow.beds[0].held[at][g]).is_near(1.0, 0.02)
      expect (state.cells[5 - at].held[g] / slow.beds[1].held[at][g]).is_near(1.0, 0.02)
    }
  }
}

test "the model feeds and equalizes for just the ticks that were asked for" (
  vent: timing.Ticks,
  purge: timing.Ticks,
  equalize: timing.Ticks,
) {
  // The compressor never unloads and the receiver never sags, so each of them is a clock.
  var hospital = samples.coarse_hospital()
  hospital.beds.cells = 1
  hospital.need.bar_gauge = 0.0
  rig = Rig { ..Rig.of(hospital), compressor: 1.0, max_bar: 1e30 }
  timing = Timing { vent, purge: max(purge, 1 - vent), equalize }
  var full = State.cold(rig)
  full.receiver = gas.scaled(full.receiver, 5.0)
  run = run_half_cycle(rig, timing, 1e-12, full)
  fed_ticks = gas.total(run.fed) / 0.5
  all_ticks = gas.total(run.delivered) / 1e-12 / 0.5
  expect fed_ticks.is_near(F64(vent + timing.purge), 0.01)
  expect all_ticks.is_near(F64(vent + timing.purge + equalize), 0.01)
}

type Halvings = Int where 0 <= it <= 5
type VoidTenths = Int where 3 <= it <= 7

// From eight a second down to a quarter. Any faster, and the reference's steps would be too long.
fn rate(halvings: Halvings) -> F64 { 8.0 / F64(2).powi(halvings) }

test "whatever the granules, the model makes the oxygen that the reference plant does" (
  rates: [Halvings; 3],
  void_tenths: VoidTenths,
  is_selective: Bool,
  cells: FewCells,
) {
  set_time_limit(120s)
  var varied = samples.hospital()
  varied.beds.cells = cells
  varied.beds.void_fraction = F64(void_tenths) / 10.0
  varied.granules.nitrogen.rate_per_second = rate(rates[0])
  varied.granules.oxygen.rate_per_second = rate(rates[1])
  varied.granules.argon.rate_per_second = rate(rates[2])
  if is_selective {
    for edit point in varied.granules.nitrogen.uptake { point.mol_per_kg *= 1.5 }
  }

  varied.receiver.litres = 400.0
  varied.need.bar_gauge = 0.0
  rig = Rig.of(varied)
  var slow = Reference(varied), state = State.cold(rig)
  slow.run_cycle(0.0)
  for _ in 0..2 {
    state = run_half_cycle(rig, varied.controller.timing, 0.0, state).state
  }

  expect gas.oxygen_share(state.receiver).is_near(gas.oxygen_share(slow.receiver), 0.005)
  expect (gas.total(state.receiver) / gas.total(slow.receiver)).is_near(1.0, 0.01)
}
