// Anderson acceleration, which speeds up the search for an x with f(x) = x. It remembers how the
// residual f(x) - x answered recent moves, and combines those moves so as to cancel it.

// A change in the residual, and the change in f(x) that came with it. The remembered ones are
// combined so that their residuals are orthonormal, which makes least squares a projection.
data Move { residual: List<F64>, image: List<F64> }

pub type Accelerator { last: Move? = none, moves: List<Move> = [] }

pub fn Accelerator.new() -> Accelerator { Accelerator {} }

// Old moves describe a place that the search has left, so they're dropped at this many.
const max_moves = 20

// A move that others explain to within this share would only magnify rounding errors.
const least_novelty = 1e-7

fn dot(a: [F64], b: [F64]) -> F64 {
  var sum = 0.0
  for at, value in a { sum += value * b[at] }
  sum
}

fn length(a: [F64]) -> F64 { dot(a, a).sqrt() }

fn Move.subtract(edit self, other: Move, times: F64) {
  for at, edit value in @residual { value -= times * other.residual[at] }
  for at, edit value in @image { value -= times * other.image[at] }
}

fn Move.cancel(edit self, moves: [Move]) {
  for move in moves { @subtract(move, dot(@residual, move.residual)) }
}

fn Accelerator.remember(edit self, take move: Move) {
  if @moves.size == max_moves { @moves.clear() }
  whole = length(move.residual)
  move.cancel(@moves)
  novel = length(move.residual)
  if not (novel > least_novelty * whole) { return @moves.clear() }

  for edit value in move.residual { value /= novel }
  for edit value in move.image { value /= novel }
  @moves.push(move)
}

// Takes the latest x and its f(x), and returns the x to try next.
pub fn Accelerator.next(edit self, x: [F64], image: [F64]) -> List<F64> {
  require x.size == image.size

  var here = Move { residual: List.filled_by(x.size, at => image[at] - x[at]), image }
  if @last is some(last) {
    var move = copy here
    move.subtract(last, 1.0)
    @remember(move)
  }

  @last = here
  here.cancel(@moves)
  here.image
}
