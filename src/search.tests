import ./samples

type Few = Int where 0 <= it <= 12

fn range_of(low: [Few; 3], extra: [Few; 3]) -> Range {
  shortest = Timing { vent: low[0] + 1, purge: low[1], equalize: low[2] }
  longest = Timing {
    vent: low[0] + 1 + extra[0],
    purge: low[1] + extra[1],
    equalize: low[2] + extra[2],
  }

  Range { shortest, longest }
}

// A rugged landscape, with many ties.
fn scattered(timing: Timing, seed: u8) -> Score {
  mixed = (timing.vent * 31 + timing.purge * 17 + timing.equalize * 7) * (Int(seed) + 1)
  Score { flow: Flow(mixed % 23), tie_break: F64(mixed % 5) }
}

test "an exhaustive search tries each timing in the range" (
  low: [Few; 3],
  extra: [Few; 3],
  seed: u8,
) {
  range = range_of(low, extra)
  found =
    run(range, Timing { vent: 500, purge: 0, equalize: 3 }, true, timing => scattered(timing, seed))
  expect found.tried.size == (extra[0] + 1) * (extra[1] + 1) * (extra[2] + 1)
  expect found.tried.all((timing, _) => range.has(timing))
  expect found.tried.all(
    (timing, _) => not scattered(timing, seed).beats(scattered(found.best, seed))
  )
}

test "a search is complete just when it has tried as many timings as the range holds" (
  low: [Few; 3],
  extra: [Few; 3],
  seed: u8,
) {
  range = range_of(low, extra)
  found = run(range, range.shortest, false, timing => scattered(timing, seed))
  expect found.is_complete()
    == (found.tried.size == (extra[0] + 1) * (extra[1] + 1) * (extra[2] + 1))
}

test "a quick search ends on a peak, and no lower than it began" (
  low: [Few; 3],
  extra: [Few; 3],
  start: [Few; 3],
  seed: u8,
) {
  range = range_of(low, extra)
  first = range.nearest(start[0], start[1], start[2])
  found = run(range, first, false, timing => scattered(timing, seed))
  best = scattered(found.best, seed)
  expect best.flow >= scattered(first, seed).flow
  for at in 0..27 {
    neighbor = range.nearest(
      found.best.vent + at % 3 - 1,
      found.best.purge + at / 3 % 3 - 1,
      found.best.equalize + at / 9 - 1,
    )
    expect scattered(neighbor, seed).flow <= best.flow
  }
}

test "near misses lead to the one timing in a vast range that passes" {
  range = Range {
    shortest: Timing { vent: 1, purge: 0, equalize: 0 },
    longest: Timing { vent: 1_000_000_000, purge: 1_000_000_000, equalize: 1_000_000_000 },
  }

  found = run(range, range.longest, false, timing => {
    distance =
      (timing.vent - 777).abs() + (timing.purge - 12_345).abs() + (timing.equalize - 9).abs()
    Score { flow: if distance == 0 { 1 } else { 0 }, tie_break: -F64(distance) }
  })

  expect found.best == Timing { vent: 777, purge: 12_345, equalize: 9 } and found.tried.size < 4000
  expect found.steps_at_edge().is_empty() and not found.is_complete()
}

test "a step that the range holds back is pointed out" {
  range = range_of([4, 0, 2], [10, 10, 0])
  found = run(range, range.shortest, false, timing => {
    Score { flow: Flow(100 + timing.vent - timing.purge), tie_break: 0.0 }
  })

  expect found.steps_at_edge() == [Stage.vent]
}

test "on a real plant, the quick search finds what the exhaustive one does" {
  set_time_limit(120s)
  var hospital = samples.coarse_hospital()
  hospital.controller.tick_seconds = 2.0
  rig = Rig.of(hospital)
  range = range_of([9, 0, 2], [11, 7, 1])
  quick = tune(rig, hospital.need, range, range.shortest, false)
  exhaustive = tune(rig, hospital.need, range, range.shortest, true)
  expect quick.search.best == exhaustive.search.best
  expect quick.search.tried.size < exhaustive.search.tried.size
  expect quick.supply.capacity.flow() == exhaustive.search.best_score.flow
  expect quick.supply.capacity.flow() > 400
}

test "purity breaks a tie in output, and never outweighs it" {
  range = range_of([0, 0, 0], [3, 0, 0])
  scores = [
    Score { flow: 99.9, tie_break: 0.99 },
    Score { flow: 100, tie_break: 0.93 },
    Score { flow: 100, tie_break: 0.95 },
    Score { flow: 100, tie_break: 0.94 },
  ]
  first = range.nearest(each(1..5), 0, 0)
  expect run(range, first, each(false, true), timing => scores[timing.vent - 1]).best.vent == 3
}

test "a timing's score has its output and purity, or how near it came" {
  var hospital = samples.coarse_hospital()
  hospital.need.purity_percent = each(plant.Percent(74), plant.Percent(80))
  found = capacity.find(Rig.of(hospital), hospital.need, hospital.controller.timing)
  score = Score.of(found)
  expect not score.has_unsettled
  if hospital.need.purity_percent == 74 {
    expect score.flow == found.flow() and score.tie_break.is_near(0.74, 0.0001)
  } else {
    expect score.flow == 0 and score.tie_break.is_near(77.46 - 80.0, 0.01)
  }
}

test "a first timing that's off the grid is kept if nothing beats it" {
  range = range_of([0, 0, 0], [12, 12, 12])
  first = Timing { vent: 9, purge: 8, equalize: 11 }
  found = run(range, first, false, timing => {
    Score { flow: if timing == first { 2 } else { 1 }, tie_break: -F64(timing.half_cycle()) }
  })

  expect found.best == first
}

test "a step that's held at its shortest is pointed out, unless that's no ticks" {
  range = range_of([4, 0, 2], [10, 10, 5])
  found = run(range, range.longest, false, timing => {
    Score { flow: Flow(100 - timing.half_cycle()), tie_break: 0.0 }
  })

  expect found.steps_at_edge() == [Stage.vent, Stage.equalize]
}

type Short = Int where 0 <= it <= 100
type Slack = Int where 0 <= it <= 900

fn range_around(top: Timing, slack: [Slack; 3]) -> Range {
  Range {
    shortest: Timing { vent: 1, purge: 0, equalize: 0 },
    longest: Timing {
      vent: top.vent + slack[0],
      purge: top.purge + slack[1],
      equalize: top.equalize + slack[2],
    },
  }
}

// This is the shape of a plant that barely reaches its floor. Only `top` passes, and the near
// misses lead to it only where each step is within a factor of 3. Elsewhere they lead to longer
// timings.
fn hill_with_decoy(timing: Timing, top: Timing) -> Score {
  gaps =
    Stage.all.map(stage => (F64(timing.ticks(stage) + 1) / F64(top.ticks(stage) + 1)).ln().abs())
  if gaps.all(gap => gap <= (3.0).ln()) {
    return Score { flow: if timing == top { 1 } else { 0 }, tie_break: -gaps.sum() }
  }

  Score { flow: 0, tie_break: -10.0 - 1.0 / F64(timing.half_cycle()) }
}

test "widening a range to 1,000 ticks doesn't hide a hill, whatever timing was entered" (
  ticks: [Short; 3],
  slack: [Slack; 3],
  entered: [Slack; 3],
) {
  top = Timing { vent: ticks[0] + 1, purge: ticks[1], equalize: ticks[2] }
  first = Timing { vent: entered[0] + 1, purge: entered[1], equalize: entered[2] }
  expect run(range_around(top, slack), first, false, timing => hill_with_decoy(timing, top)).best
    == top
}

test "no range hides the hill that the entered timing is on" (ticks: [Short; 3]) {
  top = Timing { vent: ticks[0] + 1, purge: ticks[1], equalize: ticks[2] }
  first = Timing { vent: 2 * top.vent, purge: top.purge / 2, equalize: 2 * top.equalize }
  range = Range {
    shortest: Timing { vent: 1, purge: 0, equalize: 0 },
    longest: Timing { vent: 1_000_000_000, purge: 1_000_000_000, equalize: 1_000_000_000 },
  }

  // Long cycles come nearer to passing than the entered one does.
  found = run(range, first, false, timing => {
    if timing.half_cycle() > 5000 { return Score { flow: 0, tie_break: -0.1 } }
    hill_with_decoy(timing, top)
  })

  expect found.best == top
}

// The ridge is level for ten ticks at a time. It's too narrow for any grid to land on, so a climb
// reaches it only with its last strides.
test "a search follows a ridge that's too gentle to show from one tick to the next" {
  range = Range {
    shortest: Timing { vent: 10, purge: 0, equalize: 0 },
    longest: Timing { vent: 400, purge: 400, equalize: 400 },
  }

  found = run(range, range.longest, false, timing => {
    off_ridge = (timing.purge - 77).abs() + (timing.equalize - 59).abs()
    if off_ridge > 0 {
      return Score { flow: 0, tie_break: F64(timing.vent - 1000 * off_ridge) }
    }

    Score { flow: Flow(100 - (timing.vent - 30).abs() / 10), tie_break: F64(timing.vent) }
  })

  expect found.best_score.flow == 100
}

type TicksPerHalfSecond = Int where 1 <= it <= 500
type Tilt = Int where -9 <= it <= 9

// One round hill in the example's range, which may lie aslant. As on a real plant, the output goes
// in steps, and the purity breaks their ties.
fn slanted_hill(timing: Timing, top: Timing, range: Range, tilt: Tilt) -> Score {
  gaps = Stage.all.map(
    stage => F64(timing.ticks(stage) - top.ticks(stage)) / F64(range.longest.ticks(stage))
  )
  drop = gaps.sum(gap => gap * gap) + F64(tilt) / 5.0 * gaps[0] * gaps[1]
  Score {
    flow: Flow.units(5000 - (1000.0 * drop).ceil().to_int_clamped(0, 5000)),
    tie_break: -drop,
  }
}

test "however short the ticks, and wherever it starts, a search tops a hill in 4,000 timings" (
  scale: TicksPerHalfSecond,
  percents: [Short; 3],
  entered: [Short; 3],
  is_in_ticks: [Bool; 3],
  tilt: Tilt,
) {
  range = Range {
    shortest: Timing { vent: 10 * scale, purge: 0, equalize: 0 },
    longest: Timing { vent: 120 * scale, purge: 80 * scale, equalize: 20 * scale },
  }

  // An entered step is a share of its range, or else just a few ticks.
  tops = Stage.all.map(stage => range.longest.ticks(stage) * percents[Int(stage)] / 100)
  firsts = Stage.all.map(stage => {
    at = Int(stage)
    if is_in_ticks[at] { entered[at] } else { range.longest.ticks(stage) * entered[at] / 100 }
  })

  top = range.nearest(tops[0], tops[1], tops[2])
  first = range.nearest(firsts[0], firsts[1], firsts[2])
  found = run(range, first, false, timing => slanted_hill(timing, top, range, tilt))
  expect found.best_score.flow >= 499.9 and found.tried.size <= 4000
}
