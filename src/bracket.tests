// Returns the largest number that passed, or 0, and how many were tried.
fn run(ceiling: Int, margin: fn(Int) -> F64) -> (Int, Int) {
  var bracket = Bracket(ceiling), tried = Set<Int>(), largest = 0
  while bracket.next() is some(at) {
    expect 0 < at < ceiling and not tried.has(at)
    tried.add(at)
    bracket.record(at, margin(at))
    if margin(at) >= 0.0 { largest = max(largest, at) }
  }

  (largest, tried.size)
}

test "a falling margin is followed to its exact edge" (edge: u16, headroom: u16) {
  (largest, tries) = run(Int(edge) + Int(headroom) + 2, at => F64(edge).powi(2) - F64(at).powi(2))
  expect largest == edge and tries <= 35
}

test "a narrow hump is found, though small and large numbers both fail" (
  middle: u16,
  headroom: u16,
) {
  peak = Int(middle) + 1
  reach = peak / 25
  (largest, _) = run(peak + reach + Int(headroom) + 1, at => F64(reach - (at - peak).abs()))
  expect largest == peak + reach
}

test "the smallest numbers are found to pass, whatever peaks fail above them" (
  edge: u8,
  misses: List<u8>,
  headroom: u16,
) {
  last = Int(edge) + 1
  (largest, _) = run(last + Int(headroom) + 1, at => {
    if at <= last { return F64(last - at) }
    -1.0 - if misses.is_empty() { 0.0 } else { F64(misses[at % misses.size]) }
  })

  expect largest == last
}

test "the search ends whatever the margins are" (margins: List<i8?>, ceiling: u16) {
  (_, tries) = run(Int(ceiling) + 2, at => {
    if margins.is_empty() {
      unknown
    } else {
      margins[at % margins.size].map(m => F64(m)) else unknown
    }
  })

  expect tries <= 200
}
