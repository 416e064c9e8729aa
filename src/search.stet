// Searches a range of timings for the one that gives the most output.
import parallel
import ./capacity { Capacity }
import ./plant { Flow, Need }
import ./rig { Rig }
import ./supply { Supply }
import ./timing { Range, Stage, Timing }

pub data Score {
  flow: Flow,      // 0 if there's no quote
  tie_break: F64,  // the purity, or with no quote how near it came, which leads toward one
  has_unsettled: Bool = false,
}

fn Score.of(found: Capacity) -> Score {
  claim result.flow == found.flow()
  claim result.has_unsettled == (found.unsettled > 0)

  Score {
    flow: found.flow(),
    tie_break: found.best?.cycle.run.lowest_purity else found.nearest_margin(),
    has_unsettled: found.unsettled > 0,
  }
}

fn Score.beats(self, other: Score) -> Bool {
  @flow > other.flow or (@flow == other.flow and @tie_break > other.tie_break)
}

pub type Search {
  pub readonly range: Range,
  pub readonly tried: Map<Timing, Score>,
  pub readonly best: Timing,
  pub readonly best_score: Score,
}
  claim @range.has(@best)
  claim @tried.get(@best) is some(score) and score.flow == @best_score.flow
  claim every _, score in @tried { score.flow <= @best_score.flow }
  claim every timing, _ in @tried { @range.has(timing) }

// Each timing that was tried is listed with its own score.
spec fn is_scored_by(search: Search, score: pure fn(Timing) -> Score) -> Bool {
  every timing, listed in search.tried { identical(listed, score(timing)) }
}

spec fn carries_on(search: Search, before: Search, score: pure fn(Timing) -> Score) -> Bool {
  search.range == before.range
    and (every timing, _ in before.tried { search.tried.has(timing) })
    and if is_scored_by(before, score) { is_scored_by(search, score) }
}

pub spec fn has_tried_all(search: Search) -> Bool {
  every timing: Timing {
    if search.range.has(timing) { search.tried.has(timing) }
  }
}

// Each timing that comes before these ticks has been tried, or is waiting in the batch.
spec fn has_swept_to(
  search: Search,
  batch: [Timing],
  vent: Int,
  purge: Int,
  equalize: Int,
) -> Bool {
  every timing: Timing {
    is_before = timing.vent < vent
      or (timing.vent == vent and timing.purge < purge)
      or (timing.vent == vent and timing.purge == purge and timing.equalize < equalize)
    if is_before and search.range.has(timing) { search.tried.has(timing) or batch.has(timing) }
  }
}

fn Search.record(edit self, timing: Timing, score: Score) {
  require @range.has(timing), not @tried.has(timing)

  @tried[timing] = score
  if score.beats(@best_score) {
    @best = timing
    @best_score = score
  }
}

fn Search.try_all(edit self, timings: [Timing], score: pure fn(Timing) -> Score) {
  claim carries_on(self, old self, score)
  claim every timing in timings { @tried.has(timing) }

  untried = Set.of(timings).keys().filter(timing => not @tried.has(timing))
  for at, each_score in parallel.map(untried, score) { @record(untried[at], each_score) }
}

// A number of ticks for each Stage.
type Strides = List<Int>

// Enough to keep every core busy, without listing a vast range at once.
const batch_size = 1000

fn Search.sweep(edit self, strides: Strides, score: pure fn(Timing) -> Score) {
  claim carries_on(self, old self, score)
  claim if strides == [1, 1, 1] { has_tried_all(self) }

  spec is_every_tick = strides == [1, 1, 1]
  low = @range.shortest
  high = @range.longest
  var batch = List<Timing>()

  // Going a stride past the end brings in the longest timing.
  for vent in low.vent..high.vent + strides[0] by strides[0] {
    invariant if is_every_tick { has_swept_to(self, batch, vent, 0, 0) }
    invariant carries_on(self, old self, score)

    for purge in low.purge..high.purge + strides[1] by strides[1] {
      invariant if is_every_tick { has_swept_to(self, batch, vent, purge, 0) }
      invariant carries_on(self, old self, score)

      for equalize in low.equalize..high.equalize + strides[2] by strides[2] {
        invariant if is_every_tick { has_swept_to(self, batch, vent, purge, equalize) }
        invariant carries_on(self, old self, score)

        batch.push(@range.nearest(vent, purge, equalize))
        if batch.size == batch_size { @try_all(replace(edit batch, []), score) }
      }
    }
  }

  @try_all(batch, score)
}

// Tries them all, and returns the best, which is `first` unless another beats it.
fn Search.best_of(
  edit self,
  first: Timing,
  others: [Timing],
  score: pure fn(Timing) -> Score,
) -> Timing {
  claim carries_on(self, old self, score)

  @try_all([first] + others, score)
  var best = first
  for timing in others {
    if @tried[timing].beats(@tried[best]) { best = timing }
  }

  best
}

// These change several steps at once, because a longer vent often pays only with a shorter purge.
fn neighbors(range: Range, from: Timing, strides: Strides) -> List<Timing> {
  var nearby = List<Timing>()
  for vent in -1..=1 {
    for purge in -1..=1 {
      for equalize in -1..=1 {
        nearby.push(
          range.nearest(
            from.vent + vent * strides[0],
            from.purge + purge * strides[1],
            from.equalize + equalize * strides[2],
          )
        )
      }
    }
  }

  nearby
}

// A climb that needs more moves than this between two halvings has strides too short for its way.
const most_short_moves = 4

// Doubles the stride of each step that this move changed, unless the range cut the move short.
fn lengthened(strides: Strides, from: Timing, to: Timing) -> Strides {
  Stage.all.map(stage => max(strides[Int(stage)], 2 * (to.ticks(stage) - from.ticks(stage)).abs()))
}

// Halves the strides, moves to the best neighbor until none is better, and so on down to one tick.
// On a long way the strides grow again, or short ticks would have it creep there.
fn Search.climb(edit self, start: Timing, take strides: Strides, score: pure fn(Timing) -> Score) {
  claim carries_on(self, old self, score)

  var at = start
  while strides.any(stride => stride > 1) {
    strides = strides.map(stride => stride.ceil_div(2))
    var moves = 0
    loop {
      next = @best_of(at, neighbors(@range, at, strides), score)
      if next == at { break }
      moves += 1
      if moves > most_short_moves { strides = lengthened(strides, at, next) }
      at = next
    }
  }
}

// Strides that suit a timing's own size, however wide the range is.
fn strides_at(timing: Timing) -> Strides {
  Stage.all.map(stage => max(timing.ticks(stage).ceil_div(2), 2))
}

// Five values for a step, each the same multiple of the last. They count from 1, since a step can
// have no ticks.
fn ladder(range: Range, stage: Stage) -> List<Int> {
  low = F64(range.shortest.ticks(stage) + 1)
  high = F64(range.longest.ticks(stage) + 1)
  [0.0, 0.25, 0.5, 0.75, 1.0].map(share => {
    (low * (high / low).pow(share) - 1.0).round().to_int() else panic("it's within the range")
  })
}

// In a wide range an even grid has hardly any short steps, where a tick matters most. This one
// does.
fn ratio_grid(range: Range) -> List<Timing> {
  var grid = List<Timing>()
  for vent in ladder(range, :vent) {
    for purge in ladder(range, :purge) {
      for equalize in ladder(range, :equalize) { grid.push(range.nearest(vent, purge, equalize)) }
    }
  }

  grid
}

// Changes one step by 1, 2, 4 or more ticks, up to its own length. A climb's last strides are a
// single tick, so it can stall on a ridge whose slope is too gentle to show in the output.
fn leaps(range: Range, from: Timing) -> List<Timing> {
  var landings = List<Timing>()
  for stage in Stage.all {
    var leap = 1
    while leap <= from.ticks(stage) + 1 {
      for change in [-leap, leap] {
        ticks = Stage.all.map(step => from.ticks(step) + if step == stage { change } else { 0 })
        landings.push(range.nearest(ticks[0], ticks[1], ticks[2]))
      }

      leap *= 2
    }
  }

  landings
}

// The even grid has up to six values for each step.
const grid_gaps = 5

// The output can have several peaks, so this climbs from the best of an even grid, from `start` and
// from the best of a grid of ratios. Then it leaps from the best so far, until that gains nothing.
fn Search.explore(edit self, start: Timing, score: pure fn(Timing) -> Score) {
  claim carries_on(self, old self, score)

  even_strides = Stage.all.map(stage => {
    span = @range.longest.ticks(stage) - @range.shortest.ticks(stage)
    max(span.ceil_div(grid_gaps), 1)
  })

  @sweep(even_strides, score)
  @climb(@best, even_strides, score)
  @climb(start, strides_at(start), score)
  ratio_best = @best_of(@range.shortest, ratio_grid(@range), score)
  @climb(ratio_best, strides_at(ratio_best), score)
  loop {
    invariant carries_on(self, old self, score)

    top = @best
    landing = @best_of(top, leaps(@range, top), score)
    if landing == top { return }
    @climb(landing, strides_at(landing), score)
  }
}

// Tries `first`, or the nearest timing in the range, and then all of the others or a choice of
// them.
fn run(
  range: Range,
  first: Timing,
  is_exhaustive: Bool,
  score: pure fn(Timing) -> Score,
) -> Search {
  claim result.range == range and is_scored_by(result, score)
  claim if range.has(first) { result.tried.has(first) }
  claim if is_exhaustive { has_tried_all(result) }

  start = range.nearest(first.vent, first.purge, first.equalize)
  best_score = score(start)
  var search = Search { range, tried: Map.of_pairs([(start, best_score)]), best: start, best_score }
  if is_exhaustive { search.sweep([1, 1, 1], score) } else { search.explore(start, score) }
  search
}

// This stops at the first timing that wasn't tried, so it's quick however vast the range is.
pub fn Search.is_complete(self) -> Bool {
  claim result == has_tried_all(self)

  low = @range.shortest
  high = @range.longest
  for vent in low.vent..high.vent + 1 {
    for purge in low.purge..high.purge + 1 {
      for equalize in low.equalize..high.equalize + 1 {
        if not @tried.has(Timing { vent, purge, equalize }) { return false }
      }
    }
  }

  true
}

// Counts the timings at which a draw was left out, and which may so have been scored too low.
pub fn Search.unsettled(self) -> Int { @tried.count((_, score) => score.has_unsettled) }

// The steps that the range may have held back. A step of 0 ticks couldn't be shorter anyway.
pub fn Search.steps_at_edge(self) -> List<Stage> {
  Stage.all.filter(stage => {
    ticks = @best.ticks(stage)
    shortest = @range.shortest.ticks(stage)
    longest = @range.longest.ticks(stage)
    shortest < longest and ticks > 0 and (ticks == shortest or ticks == longest)
  })
}

pub data Tuned { search: Search, supply: Supply }

// Finds the best timing for a plant, and what it supplies there.
pub fn tune(rig: Rig, need: Need, range: Range, first: Timing, is_exhaustive: Bool) -> Tuned {
  claim range.has(result.supply.capacity.timing) and identical(result.supply.need, need)
  claim result.supply.capacity.timing == result.search.best

  // The output that's reported is the best timing's own, and is what won the search.
  claim identical(result.supply, supply.assess(rig, need, result.search.best))
  claim result.supply.capacity.flow() == result.search.best_score.flow

  // No timing that was tried gives more, and nor does the first, if it's allowed.
  claim every timing, _ in result.search.tried {
    capacity.find(rig, need, timing).flow() <= result.supply.capacity.flow()
  }

  claim if range.has(first) {
    capacity.find(rig, need, first).flow() <= result.supply.capacity.flow()
  }

  // After a complete search, as an exhaustive one is, no timing in the range does.
  claim result.search.range == range
  claim if is_exhaustive { has_tried_all(result.search) }
  claim if has_tried_all(result.search) {
    every timing: Timing {
      if range.has(timing) {
        capacity.find(rig, need, timing).flow() <= result.supply.capacity.flow()
      }
    }
  }

  search = run(range, first, is_exhaustive, timing => Score.of(capacity.find(rig, need, timing)))
  Tuned { supply: supply.assess(rig, need, search.best), search }
}
