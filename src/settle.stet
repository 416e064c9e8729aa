// Solves for the state that repeats from cycle to cycle.
//
// A real plant takes hours to settle, so the start of each half cycle is an educated guess, and not
// where the last one ended. The guesses only affect the speed: what's accepted is a plain half
// cycle that came back to its own start.
import ./anderson { Accelerator }
import ./gas { PerGas }
import ./model { Cell, HalfCycle, State }
import ./plant { Flow }
import ./rig { Rig }
import ./timing { Timing }

// A cycle has settled when the gas that goes astray is at most this share of its product. Set
// against the gas in store instead, a large receiver that's slowly emptying would look settled.
const tolerance = 1e-5

// Most cycles take 10 to 60.
const max_half_cycles = 400

// Only `settle` makes one of these.
pub type Settled {
  pub readonly rig: Rig,
  pub readonly timing: Timing,
  pub readonly flow: Flow,  // what the hospital tries to draw
  pub readonly start: State,
  pub readonly run: HalfCycle,
}
  claim repeats(@start, @run, 0.00001 * moles_wanted(@rig, @timing, @flow))
  claim moles_astray(@start, @run) <= 0.00001 * moles_wanted(@rig, @timing, @flow)

// No amount of gas in either bed or in the receiver moved by more than `slack` moles, and each gas
// that was fed in came out again.
spec fn repeats(start: State, run: HalfCycle, slack: F64) -> Bool {
  run.state.cells.size == start.cells.size
    and every at, cell in start.cells {
      is_within(cell.free, run.state.cells[at].free, slack)
        and is_within(cell.held, run.state.cells[at].held, slack)
    }
    and is_within(start.receiver, run.state.receiver, slack)
    and every g in 0..3 {
      (run.fed[g] - run.vented[g] - run.delivered[g]).abs() <= slack
    }
}

spec fn is_within(before: PerGas, after: PerGas, slack: F64) -> Bool {
  every g in 0..3 { (after[g] - before[g]).abs() <= slack }
}

// What the hospital tries to draw in half a cycle.
pub fn moles_wanted(rig: Rig, timing: Timing, flow: Flow) -> F64 {
  claim identical(
    result,
    F64(flow) / 60.0 / 22.41397 * F64(timing.vent + timing.purge + timing.equalize)
      * rig.tick_seconds,
  )

  gas.moles_per_second(F64(flow)) * F64(timing.half_cycle()) * rig.tick_seconds
}

// Returns none if no repeating state was found.
pub fn settle(rig: Rig, timing: Timing, flow: Flow, take start: State) -> Settled? {
  claim if result is some(cycle) {
    identical(cycle.rig, rig) and cycle.timing == timing and cycle.flow == flow
  }

  // What's accepted is the model's own half cycle, at this draw, and never a guess.
  claim if result is some(cycle) {
    identical(
      cycle.run,
      model.run_half_cycle(rig, timing, gas.moles_per_second(F64(flow)), cycle.start),
    )
  }

  // It doesn't give up early.
  claim if result is none { model.run_half_cycle.calls.size == 400 }

  draw = gas.moles_per_second(F64(flow))
  product = moles_wanted(rig, timing, flow)
  var accelerator = Accelerator.new()
  for _ in 0..max_half_cycles {
    run = model.run_half_cycle(rig, timing, draw, start)
    if moles_astray(start, run) <= tolerance * product {
      return Settled { rig, timing, flow, start, run }
    }

    start = next_start(rig, edit accelerator, start, run, product)
  }

  none
}

// Adds up the moles by which the state moved, and those by which each gas failed to balance.
fn moles_astray(start: State, run: HalfCycle) -> F64 {
  require run.state.cells.size == start.cells.size

  // Nothing is left out of the sum.
  claim if not result.is_nan() { repeats(start, run, result) }

  kept = gas.for_each_gas(g => run.fed[g] - run.vented[g])
  var astray = moles_apart(start.receiver, run.state.receiver) + moles_apart(run.delivered, kept)
  for at, before in start.cells {
    invariant if not astray.is_nan() {
      is_within(start.receiver, run.state.receiver, astray)
        and is_within(run.delivered, kept, astray)
        and every i in 0..at {
          is_within(start.cells[i].free, run.state.cells[i].free, astray)
            and is_within(start.cells[i].held, run.state.cells[i].held, astray)
        }
    }

    after = run.state.cells[at]
    astray += moles_apart(before.free, after.free) + moles_apart(before.held, after.held)
  }

  astray
}

fn moles_apart(a: PerGas, b: PerGas) -> F64 {
  claim if not result.is_nan() { result >= 0.0 and is_within(a, b, result) }

  (b[0] - a[0]).abs() + (b[1] - a[1]).abs() + (b[2] - a[2]).abs()
}

fn bed_amounts(state: State) -> List<F64> {
  var amounts = List<F64>()
  for cell in state.cells {
    amounts.extend(cell.free)
    amounts.extend(cell.held)
  }

  amounts
}

fn cell_of(six: [F64]) -> Cell {
  Cell { free: [six[0], six[1], six[2]], held: [six[3], six[4], six[5]] }
}

fn next_start(
  rig: Rig,
  edit accelerator: Accelerator,
  start: State,
  run: HalfCycle,
  product: F64,
) -> State {
  // A large receiver's pressure creeps, so it's moved as if the receiver held no more than a bed.
  room = min(rig.receiver_room, F64(rig.cells) * (rig.cell_room + rig.slope[gas.nitrogen]))
  stored = gas.total(start.receiver) / rig.receiver_room * room
  gained = gas.total(run.state.receiver) - gas.total(start.receiver)
  image = bed_amounts(run.state) + [max(stored + gained, stored / 2.0)]
  var guess = accelerator.next(bed_amounts(start) + [stored], image)

  // The accelerator doesn't know that amounts are positive.
  for at, edit amount in guess { amount = max(amount, image[at] / 10.0) }

  // Above the bed's highest pressure the check valve never opens, and gives no hint of the answer.
  last = guess.size - 1
  receiver_bar = min(guess[last] / room, run.highest_bed_bar)
  State {
    cells: guess[..last].chunks(6).map(six => cell_of(six)),
    receiver: gas.scaled(final_mixture(start, run, product), receiver_bar * rig.receiver_room),
  }
}

// A half cycle renews only part of the receiver's gas. This returns the shares that the receiver
// would end up with, if the beds went on making the same product.
fn final_mixture(start: State, run: HalfCycle, product: F64) -> PerGas {
  before = gas.total(start.receiver)
  after = gas.total(run.state.receiver)
  inflow = after - before + gas.total(run.delivered)
  renewed = -(-max(inflow, product) / after).expm1()
  shares = gas.for_each_gas(g => {
    share = start.receiver[g] / before
    max(share + (run.state.receiver[g] / after - share) / renewed, 0.0)
  })

  gas.scaled(shares, 1.0 / gas.total(shares))
}
