// Chooses which whole numbers to try, to find the largest whose margin isn't negative.
//
// It climbs one peak of the margin, which needn't be at the low end: at a small draw argon builds
// up in the product, so a plant can fail there and pass at a larger one. The low end can be a
// second peak, so that's tried before giving up. Last, it looks between the failures above the
// largest pass, for a band that passes on some other peak.

pub data Trial {
  at: Int,
  margin: F64 = unknown,
  purity_margin: F64 = unknown,  // in points, whatever the pressure
  is_too_large: Bool = false,    // it lost the pressure, as any larger draw would
}

// The trials are in order. The first and last are the ends of the range, which are never tried.
pub type Bracket { trials: List<Trial> }

pub const unknown = -F64.infinity()

// Searches the numbers above 0 and below `ceiling`.
pub fn Bracket.new(ceiling: Int) -> Bracket {
  require ceiling >= 2

  Bracket { trials: [Trial { at: 0 }, Trial { at: ceiling }] }
}

pub fn Bracket.record(edit self, trial: Trial) {
  @trials.insert(@trials.partition_point(other => other.at < trial.at), trial)
}

// Returns the number to try next, or none when the search is over.
pub fn Bracket.next(self) -> Int? { @on_this_peak() else @between_failures() }

fn Bracket.on_this_peak(self) -> Int? {
  if @trials.size == 2 { return @trials[1].at / 2 }
  if @trials.find_last_where(trial => trial.margin >= 0.0) is some(passed) {
    return toward_edge(@trials[passed], @trials[passed + 1])
  }

  tried = @trials[1..@trials.size - 1]
  best = 1 + (tried.find_max_by(trial => trial.margin) else panic("something was tried"))
  toward_peak(@trials[best - 1].at, @trials[best].at, @trials[best + 1].at)
    else if tried[0].at > 1 { 1 } else { none }
}

fn toward_edge(passed: Trial, failed: Trial) -> Int? {
  gap = failed.at - passed.at
  if gap <= 1 { return none }
  if failed.margin == unknown { return passed.at + gap / 2 }

  // Keeping away from the ends stops a curved margin from closing the gap in tiny steps.
  share = (passed.margin / (passed.margin - failed.margin)).clamp(0.06, 0.94)
  passed.at + (F64(gap) * share).round().to_int_clamped(1, gap - 1)
}

// Gives up once the peak has been placed to within 2%.
fn toward_peak(below: Int, best: Int, above: Int) -> Int? {
  if max(best - below, above - best) <= max(best / 50, 1) { return none }
  if best - below >= max(above - best - 1, 2) { (below + best) / 2 } else { (best + above) / 2 }
}

fn Bracket.between_failures(self) -> Int? {
  passed = @trials.find_last_where(trial => trial.margin >= 0.0) else 0
  end = @trials.find_where(trial => trial.is_too_large) else @trials.size - 1
  trickle = F64(@trials[end].at) / 50.0
  for at in passed + 1..end {
    if within_gap(@trials[at], @trials[at + 1], trickle) is some(next) { return next }
  }

  none
}

// A band that passes is looked for if its top is this many times its bottom.
const narrowest_band = 1.1

// Between two draws, the purity is taken to bulge above the purer one by at most this many points,
// times the square of the log of their ratio. On 1,000 varied plants it was nearly always under 3.
const most_bulge = 8.0

// Steps up from `below` as far as it can without leaving room for a band, and returns none if that
// reaches `above`. At a trickle the purity hardly moves, so one is added to both sides of the
// ratio.
fn within_gap(below: Trial, above: Trial, trickle: F64) -> Int? {
  miss = max(-max(below.purity_margin, above.purity_margin), 0.0)
  out_of_reach = (F64(below.at) + trickle) * (miss / most_bulge).sqrt().exp() - trickle
  next = max(out_of_reach, F64(below.at) * narrowest_band).to_int_clamped(below.at + 1, above.at)
  if next < above.at { next } else { none }
}
