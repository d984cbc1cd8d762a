// Boxes for finding the genes that respond as a given one does.
import ./boxes { TimeBox }
import ./gene { Curve, max_level }
import ./samples { Time }

const margin = 80

// A gene may leap from one time to the next, and a box over both would let flat ones in. So each
// time after the baseline has its own.
pub fn boxes_around(curve: Curve) -> List<TimeBox> {
  // The gene itself is always among those that are found.
  claim every box in result { box.last < curve.size and box.admits(curve) }

  // With no boxes, or with ones that a curve need only touch, unlike genes would be found too.
  claim result.size == curve.size - 1
  claim every box in result { box.fit == :inside }

  List.filled_by(curve.size - 1, at => around(curve, at + 1))
}

// In any experiment, a gene is found if it's within 0.8 of this one all along, and never if it's
// 0.9 away at any time after the baseline.
pub proof fn finds_just_the_like(curve: Curve, other: Curve) {
  require other.size == curve.size

  spec is_found = every box in boxes_around(curve) { box.admits(other) }
  claim if every time in 1..curve.size { (other[time] - curve[time]).abs() <= 80 } { is_found }
  claim if is_found {
    every time in 1..curve.size { (other[time] - curve[time]).abs() < 90 }
  }
}

fn around(curve: Curve, time: Time) -> TimeBox {
  require time < curve.size

  low = max(curve[time].floor_div(10) * 10 - margin, -max_level)
  high = min(curve[time].ceil_div(10) * 10 + margin, max_level)
  TimeBox { first: time, last: time, low, high, fit: :inside }
}

test "a box leaves a margin, in whole tenths, and stops at the chart's edge" {
  expect boxes_around([0, -15, 42, 500, 590, -590]).map(box => (box.low, box.high))
    == [(-100, 70), (-40, 130), (420, 580), (510, 600), (-600, -510)]
}

test "each time after the baseline has a box of its own" {
  expect boxes_around([0, 299, 0]) == [
    TimeBox { first: 1, last: 1, low: 210, high: 380, fit: :inside },
    TimeBox { first: 2, last: 2, low: -80, high: 80, fit: :inside },
  ]
}
