// Chooses which whole numbers to try, to find the largest whose margin isn't negative.
//
// It climbs one peak of the margin, which needn't be at the low end: at a small draw argon builds
// up in the product, so a plant can fail there and pass at a larger one. The low end can be a
// second peak, so that's tried before giving up.

data Trial { at: Int, margin: F64 }

// The trials are in order. The first and last are the ends of the range, which are never tried.
pub type Bracket { trials: List<Trial> }

pub const unknown = -F64.infinity()

// Searches the numbers above 0 and below `ceiling`.
pub fn Bracket.new(ceiling: Int) -> Bracket {
  require ceiling >= 2

  Bracket { trials: [Trial { at: 0, margin: unknown }, Trial { at: ceiling, margin: unknown }] }
}

pub fn Bracket.record(edit self, at: Int, margin: F64) {
  @trials.insert(@trials.partition_point(trial => trial.at < at), Trial { at, margin })
}

// Returns the number to try next, or none when the search is over.
pub fn Bracket.next(self) -> Int? {
  if @trials.size == 2 { return @trials[1].at / 2 }
  if @trials.find_last_where(trial => trial.margin >= 0.0) is some(passed) {
    return toward_edge(@trials[passed], @trials[passed + 1])
  }

  tried = @trials[1..@trials.size - 1]
  best = 1 + (tried.find_max_by(trial => trial.margin) else panic("something was tried"))
  toward_peak(@trials[best - 1].at, @trials[best].at, @trials[best + 1].at)
    else if tried[0].at > 1 { 1 } else { none }
}

fn toward_edge(passed: Trial, failed: Trial) -> Int? {
  gap = failed.at - passed.at
  if gap <= 1 { return none }
  if failed.margin == unknown { return passed.at + gap / 2 }

  // Keeping away from the ends stops a curved margin from closing the gap in tiny steps.
  share = (passed.margin / (passed.margin - failed.margin)).clamp(0.06, 0.94)
  passed.at + (F64(gap) * share).round().to_int_clamped(1, gap - 1)
}

// Gives up once the peak has been placed to within 2%.
fn toward_peak(below: Int, best: Int, above: Int) -> Int? {
  if max(best - below, above - best) <= max(best / 50, 1) { return none }
  if best - below >= max(above - best - 1, 2) { (below + best) / 2 } else { (best + above) / 2 }
}
