import json

fn points_of(pairs: [(Measured, Measured)]) -> Points {
  pairs.map(((bar, mol_per_kg)) => Point { bar, mol_per_kg })
}

test "points on a Langmuir curve give that curve back" {
  slope = each(0.05, 0.4, 3.0)
  affinity = each(0.0, 0.03, 0.2, 5.0)
  points = points_of([6.0, 0.5, 2.0, 2.0].map(bar => (bar, slope * bar / (1.0 + affinity * bar))))
  curve = fit(points)
  expect curve.slope.is_near(slope, 1e-5) and curve.affinity.is_near(affinity, 1e-5)
  expect curve.worst_miss(points) < 1e-6
}

test "points that bend upward get a straight line, and a large miss" {
  points = points_of([(1.0, 1.0), (2.0, 4.0)])
  curve = fit(points)
  expect curve.affinity == 0.0 and curve.slope.is_near(1.2, 1e-9)
  expect curve.worst_miss(points).is_near(0.4, 1e-9)
}

test "any points give a curve that rises" (first: Point, rest: List<Point>) {
  curve = fit(Points.of(rest + [first, Point { bar: 3.0, mol_per_kg: 1.0 }]) else return)
  expect curve.slope > 0.0 and curve.slope.is_finite()
  expect curve.affinity >= 0.0 and curve.affinity.is_finite()
}

test "one pressure isn't a curve" {
  point = `{"bar": 1, "mol_per_kg": 0.4}`
  expect json.try_decode<Points>(each("[]", "[{point}]", "[{point}, {point}]")) is none
}
