// Returns the largest number that passed, or 0, and how many were tried.
fn run_trials(ceiling: Int, trial_at: fn(Int) -> Trial) -> (Int, Int) {
  var bracket = Bracket(ceiling), tried = Set<Int>(), largest = 0
  while bracket.next() is some(at) {
    expect 0 < at < ceiling and not tried.has(at)
    tried.add(at)
    bracket.record(trial_at(at))
    if trial_at(at).margin >= 0.0 { largest = max(largest, at) }
  }

  (largest, tried.size)
}

fn run(ceiling: Int, margin: fn(Int) -> F64) -> (Int, Int) {
  run_trials(ceiling, at => Trial { at, margin: margin(at) })
}

test "a falling margin is followed to its exact edge" (edge: u16, headroom: u16) {
  (largest, tries) = run(Int(edge) + Int(headroom) + 2, at => F64(edge).powi(2) - F64(at).powi(2))
  expect largest == edge and tries <= 35
}

test "a narrow hump is found, though small and large numbers both fail" (
  middle: u16,
  headroom: u16,
) {
  peak = Int(middle) + 1
  reach = peak / 25
  (largest, _) = run(peak + reach + Int(headroom) + 1, at => F64(reach - (at - peak).abs()))
  expect largest == peak + reach
}

test "the smallest numbers are found to pass, whatever peaks fail above them" (
  edge: u8,
  misses: List<u8>,
  headroom: u16,
) {
  last = Int(edge) + 1
  (largest, _) = run(last + Int(headroom) + 1, at => {
    if at <= last { return F64(last - at) }
    -1.0 - if misses.is_empty() { 0.0 } else { F64(misses[at % misses.size]) }
  })

  expect largest == last
}

test "the search ends whatever the margins are" (margins: List<i8?>, ceiling: u16) {
  (_, tries) = run(Int(ceiling) + 2, at => {
    if margins.is_empty() {
      unknown
    } else {
      margins[at % margins.size].map(m => F64(m)) else unknown
    }
  })

  expect tries <= 200
}

type BandStart = Int where 500 <= it <= 15_000

// The purity passes up to `edge` and in the band, and between them it misses by up to `dip`.
test "a band that's a tenth wide is found above another, even if the pressure ends it" (
  edge: u8,
  start: BandStart,
  dip: u8,
  is_ended_by_pressure: Bool,
) {
  top = start + start / 10 + 1
  (largest, tries) = run_trials(20_000, at => {
    is_pure = at <= edge or (start <= at and (at <= top or is_ended_by_pressure))
    apart = (F64(at) / F64(start + top) * 2.0).ln()
    purity_margin = if is_pure { 0.01 } else { -min(3.0 * apart * apart, F64(dip) / 100.0 + 0.001) }
    is_too_large = is_ended_by_pressure and at > top
    Trial {
      at,
      margin: if is_too_large { -1.0 } else { purity_margin },
      purity_margin,
      is_too_large,
    }
  })

  expect largest == top and tries <= 150
}

test "no time is spent between draws that are far under the floor, or have lost the pressure" {
  is_too_large = each(false, true)
  (largest, tries) = run_trials(20_000, at => {
    margin = F64(5000 - at)
    if is_too_large {
      Trial { at, margin, purity_margin: 1.0, is_too_large: at > 5000 }
    } else {
      Trial { at, margin, purity_margin: margin }
    }
  })

  expect largest == 5000 and tries == run(20_000, at => F64(5000 - at)).1
}

test "the search between failures ends whatever the purities are" (misses: List<u8>, ceiling: u16) {
  (_, tries) = run_trials(Int(ceiling) + 2, at => {
    margin = if misses.is_empty() {
      unknown
    } else {
      -F64(misses[at % misses.size]) / 100.0 - 0.001
    }

    Trial { at, margin, purity_margin: margin }
  })

  expect tries <= 200
}
