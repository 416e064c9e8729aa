fn iterate(rounds: Int, take x: List<F64>, f: fn([F64]) -> List<F64>) -> List<F64> {
  var accelerator = Accelerator.new()
  for _ in 0..rounds { x = accelerator.next(x, f(x)) }
  x
}

test "a linear map that would take thousands of plain rounds is solved in four" {
  x = iterate(4, [0.0, 0.0], x => [0.999 * x[0] + 0.001 * x[1], 0.5 * x[1] + 2.0])
  expect x[0].is_near(4.0, 1e-6) and x[1].is_near(4.0, 1e-6)
}

test "a curved map is solved, and stays solved" {
  x = iterate(each(15, 100), [0.0], x => [x[0].cos()])
  expect x[0].is_near(0.7390851332, 1e-9)
}
