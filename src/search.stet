// Searches a range of timings for the one that gives the most output.
import parallel
import ./capacity { Capacity }
import ./plant { Flow, Need }
import ./rig { Rig }
import ./supply { Supply }
import ./timing { Range, Stage, Timing }

pub data Score {
  flow: Flow,      // 0 if there's no quote
  tie_break: F64,  // the purity, or with no quote how near it came, which leads toward one
  has_unsettled: Bool = false,
}

fn Score.of(found: Capacity) -> Score {
  claim result.flow == found.flow()
  claim result.has_unsettled == (found.unsettled > 0)

  Score {
    flow: found.flow(),
    tie_break: found.best?.cycle.run.lowest_purity else found.nearest_margin(),
    has_unsettled: found.unsettled > 0,
  }
}

fn Score.beats(self, other: Score) -> Bool {
  @flow > other.flow or (@flow == other.flow and @tie_break > other.tie_break)
}

pub type Search {
  pub readonly range: Range,
  pub readonly tried: Map<Timing, Score>,
  pub readonly best: Timing,
  pub readonly best_score: Score,
}
  claim @range.has(@best)
  claim @tried.get(@best) is some(score) and score.flow == @best_score.flow
  claim every _, score in @tried { score.flow <= @best_score.flow }
  claim every timing, _ in @tried { @range.has(timing) }

// Each timing that was tried is listed with its own score.
spec fn is_scored_by(search: Search, score: pure fn(Timing) -> Score) -> Bool {
  every timing, listed in search.tried { identical(listed, score(timing)) }
}

spec fn carries_on(search: Search, before: Search, score: pure fn(Timing) -> Score) -> Bool {
  search.range == before.range
    and (every timing, _ in before.tried { search.tried.has(timing) })
    and if is_scored_by(before, score) { is_scored_by(search, score) }
}

pub spec fn has_tried_all(search: Search) -> Bool {
  every timing: Timing {
    if search.range.has(timing) { search.tried.has(timing) }
  }
}

// Each timing that comes before these ticks has been tried, or is waiting in the batch.
spec fn has_swept_to(
  search: Search,
  batch: [Timing],
  vent: Int,
  purge: Int,
  equalize: Int,
) -> Bool {
  every timing: Timing {
    is_before = timing.vent < vent
      or (timing.vent == vent and timing.purge < purge)
      or (timing.vent == vent and timing.purge == purge and timing.equalize < equalize)
    if is_before and search.range.has(timing) { search.tried.has(timing) or batch.has(timing) }
  }
}

fn Search.record(edit self, timing: Timing, score: Score) {
  require @range.has(timing), not @tried.has(timing)

  @tried[timing] = score
  if score.beats(@best_score) {
    @best = timing
    @best_score = score
  }
}

fn Search.try_all(edit self, timings: [Timing], score: pure fn(Timing) -> Score) {
  claim carries_on(self, old self, score)
  claim every timing in timings { @tried.has(timing) }

  untried = Set.of(timings).keys().filter(timing => not @tried.has(timing))
  for at, each_score in parallel.map(untried, score) { @record(untried[at], each_score) }
}

// A number of ticks for each Stage.
type Strides = List<Int>

// Enough to keep every core busy, without listing a vast range at once.
const batch_size = 1000

fn Search.sweep(edit self, strides: Strides, score: pure fn(Timing) -> Score) {
  claim carries_on(self, old self, score)
  claim if strides == [1, 1, 1] { has_tried_all(self) }

  spec is_every_tick = strides == [1, 1, 1]
  low = @range.shortest
  high = @range.longest
  var batch = List<Timing>()

  // Going a stride past the end brings in the longest timing.
  for vent in low.vent..high.vent + strides[0] by strides[0] {
    invariant if is_every_tick { has_swept_to(self, batch, vent, 0, 0) }
    invariant carries_on(self, old self, score)

    for purge in low.purge..high.purge + strides[1] by strides[1] {
      invariant if is_every_tick { has_swept_to(self, batch, vent, purge, 0) }
      invariant carries_on(self, old self, score)

      for equalize in low.equalize..high.equalize + strides[2] by strides[2] {
        invariant if is_every_tick { has_swept_to(self, batch, vent, purge, equalize) }
        invariant carries_on(self, old self, score)

        batch.push(@range.nearest(vent, purge, equalize))
        if batch.size == batch_size { @try_all(replace(edit batch, []), score) }
      }
    }
  }

  @try_all(batch, score)
}

// Moves to the best timing nearby until none is better. It changes several steps at once, because
// a longer vent often pays only with a shorter purge.
fn Search.climb(edit self, strides: Strides, score: pure fn(Timing) -> Score) {
  claim carries_on(self, old self, score)

  loop {
    from = @best
    var nearby = List<Timing>()
    for vent in -1..=1 {
      for purge in -1..=1 {
        for equalize in -1..=1 {
          nearby.push(
            @range.nearest(
              from.vent + vent * strides[0],
              from.purge + purge * strides[1],
              from.equalize + equalize * strides[2],
            )
          )
        }
      }
    }

    @try_all(nearby, score)
    if @best == from { return }
  }
}

// The coarse grid has up to six values for each step.
const grid_gaps = 5

// Tries `first`, or the nearest timing in the range. Then it tries every timing if `is_exhaustive`,
// and otherwise a coarse grid, from whose best it climbs in ever finer strides.
fn run(
  range: Range,
  first: Timing,
  is_exhaustive: Bool,
  score: pure fn(Timing) -> Score,
) -> Search {
  claim result.range == range and is_scored_by(result, score)
  claim if range.has(first) { result.tried.has(first) }
  claim if is_exhaustive { has_tried_all(result) }

  start = range.nearest(first.vent, first.purge, first.equalize)
  best_score = score(start)
  var search = Search { range, tried: Map.of_pairs([(start, best_score)]), best: start, best_score }
  var strides = Stage.all.map(stage => {
    span = range.longest.ticks(stage) - range.shortest.ticks(stage)
    if is_exhaustive { 1 } else { max(span.ceil_div(grid_gaps), 1) }
  })

  search.sweep(strides, score)
  while strides.any(stride => stride > 1) {
    invariant search.range == range and is_scored_by(search, score) and search.tried.has(start)

    strides = strides.map(stride => stride.ceil_div(2))
    search.climb(strides, score)
  }

  search
}

// Counts the timings at which a draw was left out, and which may so have been scored too low.
pub fn Search.unsettled(self) -> Int { @tried.count((_, score) => score.has_unsettled) }

// The steps that the range may have held back. A step of 0 ticks couldn't be shorter anyway.
pub fn Search.steps_at_edge(self) -> List<Stage> {
  Stage.all.filter(stage => {
    ticks = @best.ticks(stage)
    shortest = @range.shortest.ticks(stage)
    longest = @range.longest.ticks(stage)
    shortest < longest and ticks > 0 and (ticks == shortest or ticks == longest)
  })
}

pub data Tuned { search: Search, supply: Supply }

// Finds the best timing for a plant, and what it supplies there.
pub fn tune(rig: Rig, need: Need, range: Range, first: Timing, is_exhaustive: Bool) -> Tuned {
  claim range.has(result.supply.capacity.timing) and identical(result.supply.need, need)
  claim result.supply.capacity.timing == result.search.best

  // The output that's reported is the best timing's own, and is what won the search.
  claim identical(result.supply, supply.assess(rig, need, result.search.best))
  claim result.supply.capacity.flow() == result.search.best_score.flow

  // No timing that was tried gives more, and nor does the first, if it's allowed.
  claim every timing, _ in result.search.tried {
    capacity.find(rig, need, timing).flow() <= result.supply.capacity.flow()
  }

  claim if range.has(first) {
    capacity.find(rig, need, first).flow() <= result.supply.capacity.flow()
  }

  // After an exhaustive search, no timing in the range does.
  claim if is_exhaustive {
    every timing: Timing {
      if range.has(timing) {
        capacity.find(rig, need, timing).flow() <= result.supply.capacity.flow()
      }
    }
  }

  search = run(range, first, is_exhaustive, timing => Score.of(capacity.find(rig, need, timing)))
  Tuned { supply: supply.assess(rig, need, search.best), search }
}
