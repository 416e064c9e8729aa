// A slow and obvious plant, to check the model against. It runs both beds through whole cycles in
// tiny explicit steps. It shares only the curve fit with the model, and must stay that way.
import ./plant { Plant }
import ./uptake

const dry_air = [0.7812, 0.2095, 0.0093]

// With longer steps, an open valve chatters once its pressures meet, and stirs the gas behind it.
const steps_per_tick = 400

// Each list has the moles in each cell, from the bottom of the bed up.
pub data Bed { free: List<[F64; 3]>, held: List<[F64; 3]> }

pub data Reference {
  plant: Plant,
  curves: List<uptake.Curve>,
  beds: [Bed; 2],
  receiver: [F64; 3],
  lowest_purity: F64 = 1.0,  // in the last cycle
  lowest_bar: F64 = 0.0,
}

fn map_three(xs: [F64; 3], f: fn(F64) -> F64) -> [F64; 3] { [f(xs[0]), f(xs[1]), f(xs[2])] }
fn rt(plant: Plant) -> F64 { 0.0831446 * (plant.site.celsius + 273.15) }
fn mixture(moles: [F64; 3]) -> [F64; 3] { map_three(moles, part => part / moles.sum()) }

pub fn Reference.new(plant: Plant) -> Reference {
  granules = plant.granules
  curves = [granules.nitrogen, granules.oxygen, granules.argon].map(gas => uptake.fit(gas.uptake))
  empty = Bed { free: [], held: [] }
  moles = (plant.site.air_bar + plant.need.bar_gauge) * plant.receiver.litres / rt(plant)
  var fresh = Reference {
    plant,
    curves,
    beds: [empty, empty],
    receiver: map_three(dry_air, y => y * moles),
  }

  free = map_three(dry_air, y => y * plant.site.air_bar * fresh.cell_litres() / rt(plant))
  bed = Bed {
    free: List.filled(plant.beds.cells, free),
    held: List.filled(plant.beds.cells, fresh.on_curve(free)),
  }

  fresh.beds = [bed, bed]
  fresh
}

fn Reference.cell_litres(self) -> F64 {
  @plant.beds.litres * @plant.beds.void_fraction / F64(@plant.beds.cells)
}

fn Reference.on_curve(self, free: [F64; 3]) -> [F64; 3] {
  bars = map_three(free, moles => moles * rt(@plant) / @cell_litres())
  var crowding = 1.0
  for g in 0..3 { crowding += @curves[g].affinity * bars[g] }
  kg = @plant.beds.granules_kg / F64(@plant.beds.cells)
  loads = [@curves[0].slope * bars[0], @curves[1].slope * bars[1], @curves[2].slope * bars[2]]
  map_three(loads, load => kg * load / crowding)
}

pub fn Reference.bed_bar(self, bed: Int) -> F64 {
  moles = @beds[bed].free.sum(cell => cell.sum())
  moles * rt(@plant) / (@plant.beds.litres * @plant.beds.void_fraction)
}

fn Reference.receiver_bar(self) -> F64 { @receiver.sum() * rt(@plant) / @plant.receiver.litres }

// Returns moles a second.
fn Reference.through(self, kv: F64, from: F64, to: F64) -> F64 {
  if from < to { return -@through(kv, to, from) }
  drive = if to > from / 2.0 { 514.0 * ((from - to) * to).sqrt() } else { 257.0 * from }
  kv * drive / (1.293 * (@plant.site.celsius + 273.15)).sqrt() / 3.6 / 22.414
}

// `bottom` moles of air enter at the bottom, and `top` moles of `top_gas` at the top. A negative
// amount leaves.
fn Reference.step_bed(edit self, bed: Int, seconds: F64, bottom: F64, top: F64, top_gas: [F64; 3]) {
  granules = @plant.granules
  rates = [
    granules.nitrogen.rate_per_second,
    granules.oxygen.rate_per_second,
    granules.argon.rate_per_second,
  ]
  mixtures = @beds[bed].free.map(moles => mixture(moles))
  goals = @beds[bed].free.map(moles => @on_curve(moles))
  edit cells = @beds[bed]
  for at, goal in goals {
    for g in 0..3 {
      taken = rates[g] * (goal[g] - cells.held[at][g]) * seconds
      cells.held[at][g] += taken
      cells.free[at][g] -= taken
    }
  }

  last = goals.size - 1
  each_cell = (cells.free.sum(cell => cell.sum()) + bottom + top) / F64(goals.size)
  for g in 0..3 {
    cells.free[0][g] += bottom * if bottom > 0.0 { dry_air[g] } else { mixtures[0][g] }
  }

  for at in 0..last {
    upward = cells.free[at].sum() - each_cell
    for g in 0..3 {
      moved = upward * mixtures[if upward > 0.0 { at } else { at + 1 }][g]
      cells.free[at][g] -= moved
      cells.free[at + 1][g] += moved
    }
  }

  for g in 0..3 {
    cells.free[last][g] += top * if top > 0.0 { top_gas[g] } else { mixtures[last][g] }
  }
}

// `tick` counts from the moment that the bed `fed` began to be fed.
fn Reference.step(edit self, fed: Int, tick: Int, l_per_min: F64) {
  seconds = @plant.controller.tick_seconds / F64(steps_per_tick)
  timing = @plant.controller.timing
  valves = @plant.valves
  air_bar = @plant.site.air_bar
  other = 1 - fed
  fed_bar = @bed_bar(fed)
  other_bar = @bed_bar(other)
  var feed = 0.0, product = 0.0, vent = 0.0, link = 0.0
  if tick < timing.vent + timing.purge {
    if fed_bar < air_bar + @plant.compressor.max_bar_gauge {
      feed = @plant.compressor.free_air_l_per_min / 60.0 * air_bar / rt(@plant)
    }

    product = max(@through(valves.product_kv, fed_bar, @receiver_bar()), 0.0)
    vent = @through(valves.vent_kv, other_bar, air_bar)
    if tick >= timing.vent { link = @through(valves.purge_kv, fed_bar, other_bar) }
  } else {
    link = @through(valves.equalize_kv, fed_bar, other_bar)
  }

  fed_top = mixture(@beds[fed].free[@plant.beds.cells - 1])
  other_top = mixture(@beds[other].free[@plant.beds.cells - 1])
  @step_bed(fed, seconds, feed * seconds, -(link + product) * seconds, other_top)
  @step_bed(other, seconds, -vent * seconds, link * seconds, fed_top)
  outlet = mixture(@receiver)
  for g in 0..3 {
    @receiver[g] += (product * fed_top[g] - l_per_min / 60.0 / 22.414 * outlet[g]) * seconds
  }

  @lowest_purity = min(@lowest_purity, outlet[1])
  @lowest_bar = min(@lowest_bar, @receiver_bar())
}

pub fn Reference.run_cycle(edit self, l_per_min: F64) {
  @lowest_purity = 1.0
  @lowest_bar = @receiver_bar()
  timing = @plant.controller.timing
  for fed in 0..2 {
    for tick in 0..(timing.vent + timing.purge + timing.equalize) {
      for _ in 0..steps_per_tick { @step(fed, tick, l_per_min) }
    }
  }
}
