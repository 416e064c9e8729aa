// Runs the beds and the receiver through half a cycle.
//
// The cells form one chain: up the fed bed, across the link, and down the resting bed. Reversing
// the chain makes the beds change places, so the one half cycle serves for both.
import ./flows { Flows, Vessel }
import ./gas { PerGas }
import ./rig { Rig }
import ./timing { Stage, Timing }

// The moles in one well-mixed cell, between its granules and on them.
pub data Cell { free: PerGas, held: PerGas }
pub data State { cells: List<Cell>, receiver: PerGas }

// A plant that has stood open to the air, with its receiver filled to the pipeline's pressure.
pub fn State.cold(rig: Rig) -> State {
  free = gas.scaled(gas.air, rig.cell_room * rig.air_bar)
  State {
    cells: List.filled(2 * rig.cells, Cell { free, held: rig.held_at_rest(free) }),
    receiver: gas.scaled(gas.air, rig.receiver_room * rig.pipeline_bar),
  }
}

pub data Pressures { fed: F64, resting: F64, receiver: F64 }

fn State.pressures(self, rig: Rig) -> Pressures {
  bed_room = rig.cell_room * F64(rig.cells)
  Pressures {
    fed: @cells[..rig.cells].sum(cell => gas.total(cell.free)) / bed_room,
    resting: @cells[rig.cells..].sum(cell => gas.total(cell.free)) / bed_room,
    receiver: gas.total(@receiver) / rig.receiver_room,
  }
}

pub data HalfCycle {
  // At the end the beds have changed places, so this is the next half cycle's start.
  state: State,
  fed: PerGas = [0.0; 3],
  vented: PerGas = [0.0; 3],
  delivered: PerGas = [0.0; 3],
  lowest_purity: F64 = F64.infinity(),  // oxygen's share at the outlet
  lowest_bar: F64 = F64.infinity(),     // in the receiver
  highest_bed_bar: F64 = 0.0,
  stage_ends: List<Pressures> = [],  // one for each Stage
}

// The hospital draws `wanted` moles. Below the pipeline's pressure it gets less, so that a draw
// that's too large has a repeating state too, which shows by how much it fails.
fn HalfCycle.draw(edit self, rig: Rig, wanted: F64) {
  stored = gas.total(@state.receiver)
  share = wanted / max(stored, rig.receiver_room * rig.pipeline_bar + wanted)
  @lowest_purity = min(@lowest_purity, gas.oxygen_share(@state.receiver))
  @lowest_bar = min(@lowest_bar, stored * (1.0 - share) / rig.receiver_room)
  @delivered = gas.plus(@delivered, gas.scaled(@state.receiver, share))
  @state.receiver = gas.scaled(@state.receiver, 1.0 - share)
}

// One cell's working in a time step.
data Exchange {
  uptake: PerGas = [0.0; 3],  // the moles that the granules take up, for each that ends up free
  room: F64 = 0.0,            // as in a Vessel
  moles: F64 = 0.0,
  onward: F64 = 0.0,                 // what goes to the next cell, for each mole that ends up free
  backward: F64 = 0.0,               // the same, to the previous cell
  dilution: PerGas = [0.0; 3],       // the share of what enters that's still free at the end
  last_entering: PerGas = [0.0; 3],  // moles, in the step before
  last_leaving: F64 = 0.0,           // for each mole that ended up free, likewise
}

// Sets `room` and `moles`, which give the cell's pressure as a straight line in its net inflow. The
// line is the tangent at the last step's flows. If that leaves the cell a little off its bed's
// pressure, the next step's flows make it up.
//
// The room must be what the cell keeps of a little more gas, and not of its gas on average. Where
// one gas is taken up far more than another the average is much larger, so each step would
// overcorrect the last, and the gas would slosh between the cells.
fn Exchange.foresee(edit self, rig: Rig, moles: PerGas) {
  var free = 0.0, kept = 0.0, more_free = 0.0, more_kept = 0.0
  for g in 0..3 {
    dilution = 1.0 / (1.0 + @uptake[g] + @last_leaving)
    likely = (moles[g] + @last_entering[g]) * dilution
    free += likely
    kept += likely * (1.0 + @uptake[g])
    more_free += likely * dilution
    more_kept += likely * dilution * (1.0 + @uptake[g])
  }

  // After a violent inflow the tangent is so steep that it'd pass zero bar if the inflow stopped.
  gained = kept - gas.total(moles)
  kept_per_free_mole = max(more_kept / more_free, 1.0 + gained / free)
  @room = rig.cell_room * kept_per_free_mole
  @moles = free * kept_per_free_mole - gained
}

// In a step, the granules go `approach` of the way to their curve. So they give up that share of
// what they hold, and take up that share of what the curve gives for the gas at the step's end.
// This does the first part, and notes the second for `carry`.
fn release(rig: Rig, approach: PerGas, edit cells: [Cell], edit work: [Exchange]) -> Vessel {
  var bed = Vessel { moles: 0.0, room: 0.0, bar: 0.0 }
  for at, edit cell in cells {
    edit exchange = work[at]
    bed.bar += gas.total(cell.free)
    sites = rig.free_sites(cell.free) / rig.cell_room
    for g in 0..3 {
      exchange.uptake[g] = approach[g] * rig.slope[g] * sites
      released = approach[g] * cell.held[g]
      cell.held[g] -= released
      cell.free[g] += released
    }

    exchange.foresee(rig, cell.free)
    bed.room += exchange.room
    bed.moles += exchange.moles
  }

  bed.bar /= rig.cell_room * F64(cells.size)
  bed
}

// Works out the flow between each two cells of a bed, so that all of them reach its pressure.
fn route(rig: Rig, bar: F64, inflow: F64, outflow: F64, edit work: [Exchange]) {
  per_free_mole = 1.0 / (rig.cell_room * bar)
  last = work.size - 1
  var flow = inflow
  for at, edit exchange in work {
    exchange.backward = max(-flow, 0.0) * per_free_mole
    flow = if at == last { outflow } else { flow + exchange.moles - exchange.room * bar }
    exchange.onward = max(flow, 0.0) * per_free_mole
  }
}

// Moves the gases along the chain. Whatever leaves a cell has the mixture that the cell ends the
// step with, so no amount can go below zero. Gas crosses each boundary in just one direction, so
// one pass each way solves for all the cells.
fn HalfCycle.carry(edit self, rig: Rig, flows: Flows, edit work: [Exchange]) {
  top = rig.cells - 1
  to_receiver = flows.product / (rig.cell_room * flows.fed_bar)
  feed = gas.scaled(gas.air, flows.feed)
  var onward = feed
  for at, edit cell in @state.cells {
    edit exchange = work[at]
    leaving = exchange.onward + exchange.backward + if at == top { to_receiver } else { 0.0 }
    exchange.last_leaving = leaving
    exchange.last_entering = onward
    for g in 0..3 {
      exchange.dilution[g] = 1.0 / (1.0 + exchange.uptake[g] + leaving)
      cell.free[g] = (cell.free[g] + onward[g]) * exchange.dilution[g]
    }

    onward = gas.scaled(cell.free, exchange.onward)
  }

  // A bed whose granules are still taking up gas can suck air in through its vent.
  sucked_in = gas.scaled(gas.air, max(-flows.vent, 0.0))
  var backward = sucked_in
  for at in reverse 0..work.size {
    edit cell = @state.cells[at]
    edit exchange = work[at]
    for g in 0..3 {
      exchange.last_entering[g] += backward[g]
      cell.free[g] += backward[g] * exchange.dilution[g]
      cell.held[g] += exchange.uptake[g] * cell.free[g]
    }

    backward = gas.scaled(cell.free, exchange.backward)
  }

  @state.receiver = gas.plus(@state.receiver, gas.scaled(@state.cells[top].free, to_receiver))
  @fed = gas.plus(@fed, feed)
  @vented = gas.plus(@vented, gas.plus(onward, gas.scaled(sucked_in, -1.0)))
}

// Time steps are cut from the half cycle, and not from the ticks, so that neither the work nor the
// accuracy depends on the controller. A short stage gets more than its share, as it's a brisk one.
const steps_per_half_cycle = 400
const least_steps_per_stage = 100

// `draw` is the moles a second that the hospital takes from the receiver.
pub fn run_half_cycle(rig: Rig, timing: Timing, draw: F64, take start: State) -> HalfCycle {
  require start.cells.size == 2 * rig.cells

  var run = HalfCycle { state: start }
  var work = List.filled(2 * rig.cells, Exchange {})
  for stage in Stage.all {
    ticks = timing.ticks(stage)
    if ticks > 0 {
      steps = max(least_steps_per_stage, steps_per_half_cycle * ticks / timing.half_cycle())
      seconds = F64(ticks) * rig.tick_seconds / F64(steps)
      run.run_stage(rig, stage, steps, seconds, draw, edit work)
    }

    run.stage_ends.push(run.state.pressures(rig))
  }

  run.state.cells.reverse()
  run
}

fn HalfCycle.run_stage(
  edit self,
  rig: Rig,
  stage: Stage,
  steps: Int,
  seconds: F64,
  draw: F64,
  edit work: [Exchange],
) {
  approach = gas.for_each_gas(g => -(-rig.rate[g] * seconds).expm1())
  middle = rig.cells
  for _ in 0..steps {
    @draw(rig, draw * seconds)
    stored = gas.total(@state.receiver)
    receiver = Vessel { moles: stored, room: rig.receiver_room, bar: stored / rig.receiver_room }
    fed = release(rig, approach, edit @state.cells[..middle], edit work[..middle])
    resting = release(rig, approach, edit @state.cells[middle..], edit work[middle..])
    passed = flows.balance(rig, stage, seconds, fed, resting, receiver)
    route(rig, passed.fed_bar, passed.feed, passed.link, edit work[..middle])
    route(rig, passed.resting_bar, passed.link, passed.vent, edit work[middle..])
    @carry(rig, passed, edit work)
    @highest_bed_bar = max(@highest_bed_bar, passed.fed_bar)
  }
}
