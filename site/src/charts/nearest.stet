// Finds the curve that's under the pointer.
import ../rules/gene { Curve }
import ../rules/samples { Time }
import ./scale { Spot, y_of }

// Returns the nearest of these genes, if it's within `reach`, a fraction of the chart's height.
pub fn nearest_curve(curves: [Curve], genes: [Size], spot: Spot, reach: F64) -> Size? {
  var nearest: Size? = none, least = reach
  for id in genes {
    distance = (height_at(curves[id], spot.x) - spot.y).abs()
    if distance < least { (nearest, least) = (id, distance) }
  }

  nearest
}

fn height_at(curve: Curve, x: F64) -> F64 {
  last_time = curve.size - 1
  along = (x * F64(curve.size) - 0.5).clamp(0.0, F64(last_time))
  before: Time = along.floor().to_int_clamped(0, last_time - 1)
  (from, to) = (y_of(curve[before]), y_of(curve[before + 1]))
  from + (to - from) * (along - F64(before))
}

test "the nearest curve is measured along its lines, and has to be within reach" {
  curves: List<Curve> = [List.filled(12, 0), [0, 600, 0, 0, 0, 0, 0, 0, 0, 0, 0, 0]]
  halfway_up = Spot { x: 1.0 / 12.0, y: 0.26 }
  expect nearest_curve(curves, [0, 1], halfway_up, 0.5) == 1
  expect nearest_curve(curves, [0], halfway_up, 0.5) == 0
  expect nearest_curve(curves, [0], halfway_up, 0.1) is none
}
