// Fits a Langmuir curve to the points that were read from a granule's data sheet.
import json { Json }

type Measured = F64 where 0.000001 <= it <= 1000.0, "must be from 0.000001 to 1000"

// What the granules hold of one pure gas, at an absolute pressure.
pub data Point { bar: Measured, mol_per_kg: Measured }

pub Point is Json

pub type Points = List<Point>
  where it.any(point => point.bar != it[0].bar), "needs points at two pressures or more"

pub data Curve {
  slope: F64,     // mol/kg for each bar, while the granules are nearly empty
  affinity: F64,  // 1 over the pressure at which they're half full, or 0 for a straight line
}

pub fn Curve.mol_per_kg(self, bar: F64) -> F64 { @slope * bar / (1.0 + @affinity * bar) }

// The curve's error at a point, as a share of what was measured there.
fn Curve.miss(self, point: Point) -> F64 { @mol_per_kg(point.bar) / point.mol_per_kg - 1.0 }

pub fn Curve.worst_miss(self, points: Points) -> F64 {
  points.map(point => @miss(point).abs()).max() else panic("a curve has points")
}

// Once the affinity is chosen, least squares gives the slope directly.
fn best_with_affinity(points: [Point], affinity: F64) -> Curve {
  shape = Curve { slope: 1.0, affinity }
  ratios = points.map(point => shape.mol_per_kg(point.bar) / point.mol_per_kg)
  Curve { slope: ratios.sum() / ratios.sum(ratio => ratio * ratio), affinity }
}

fn squared_error(points: [Point], affinity: F64) -> F64 {
  curve = best_with_affinity(points, affinity)
  points.sum(point => curve.miss(point).powi(2))
}

// How full the granules are at 1 bar stands in for the affinity, since it runs only from 0 to 1.
fn affinity_for(fullness: F64) -> F64 { fullness / (1.0 - fullness) }

// Finds the curve with the least relative error, so that the low pressures of a purge count for as
// much as the high ones of a feed.
pub fn fit(points: Points) -> Curve {
  var low = 0.0, high = 1.0
  while high - low > 1e-9 {
    third = (high - low) / 3.0
    left = squared_error(points, affinity_for(low + third))
    right = squared_error(points, affinity_for(high - third))
    if left <= right { high -= third } else { low += third }
  }

  best_with_affinity(points, affinity_for(low))
}
