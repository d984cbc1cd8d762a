// Boxes for finding the genes that respond as a given one does.
import ./boxes { TimeBox }
import ./gene { Curve, max_level }
import ./samples { Time }

const margin = 80

pub fn boxes_around(curve: Curve, has_invented_times: Bool) -> List<TimeBox> {
  require not has_invented_times or curve.size == 12

  // The gene itself is always among those that are found.
  claim every box in result { box.last < curve.size and box.admits(curve) }

  // With no boxes, or with ones that a curve need only touch, unlike genes would be found too.
  claim result.size == if has_invented_times { 4 } else { curve.size - 1 }
  claim every box in result { box.fit == :inside }

  // These are the early drought, the deep drought, the first hours of water and the recovery.
  if has_invented_times {
    return [around(curve, 1, 2), around(curve, 5, 6), around(curve, 7, 8), around(curve, 10, 11)]
  }

  // At other times a gene may leap from one to the next, and a box over both would let flat ones
  // in.
  List.filled_by(curve.size - 1, at => around(curve, at + 1, at + 1))
}

// In any experiment, a gene is found if it's within 0.8 of this one all along, and never if it's
// 0.9 away at any time after the baseline.
pub proof fn finds_just_the_like(curve: Curve, other: Curve, has_invented_times: Bool) {
  require other.size == curve.size, not has_invented_times or curve.size == 12

  spec is_found = every box in boxes_around(curve, has_invented_times) { box.admits(other) }
  claim if every time in 1..curve.size { (other[time] - curve[time]).abs() <= 80 } { is_found }
  claim if is_found {
    every time in 1..curve.size { (other[time] - curve[time]).abs() < 90 }
  }
}

fn around(curve: Curve, first: Time, last: Time) -> TimeBox {
  require first <= last <= first + 1 and last < curve.size

  low = min(curve[first], curve[last]).floor_div(10) * 10 - margin
  high = max(curve[first], curve[last]).ceil_div(10) * 10 + margin
  TimeBox { first, last, low: max(low, -max_level), high: min(high, max_level), fit: :inside }
}

test "a box leaves a margin, in whole tenths, and stops at the chart's edge" {
  boxes = boxes_around([0, -15, 42, 0, 0, 500, 590, 0, 0, 0, 0, 0], true)
  expect boxes.map(box => (box.low, box.high)) == [(-100, 130), (420, 600), (-80, 80), (-80, 80)]
}

test "at other times, each one after the baseline has a box of its own" {
  expect boxes_around([0, 299, 0], false) == [
    TimeBox { first: 1, last: 1, low: 210, high: 380, fit: :inside },
    TimeBox { first: 2, last: 2, low: -80, high: 80, fit: :inside },
  ]
}
