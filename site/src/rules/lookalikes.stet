// Boxes for finding the genes that respond as a given one does.
import ./boxes { TimeBox }
import ./gene { Curve, max_level }
import ./samples { Time }

const margin = 80

// There's a box in the early drought, the deep drought, the first hours of water and the recovery.
pub fn boxes_around(curve: Curve) -> List<TimeBox> {
  // The gene itself is always among those that are found.
  claim every box in result { box.admits(curve) }

  // With no boxes, or with ones that a curve need only touch, unlike genes would be found too.
  claim result.size == 4 and every box in result { box.fit == :inside }

  [around(curve, 1, 2), around(curve, 5, 6), around(curve, 7, 8), around(curve, 10, 11)]
}

fn around(curve: Curve, first: Time, last: Time) -> TimeBox {
  require last == first + 1

  low = min(curve[first], curve[last]).floor_div(10) * 10 - margin
  high = max(curve[first], curve[last]).ceil_div(10) * 10 + margin
  TimeBox { first, last, low: max(low, -max_level), high: min(high, max_level), fit: :inside }
}

test "a box leaves a margin, in whole tenths, and stops at the chart's edge" {
  boxes = boxes_around([0, -15, 42, 0, 0, 500, 590, 0, 0, 0, 0, 0])
  expect boxes.map(box => (box.low, box.high)) == [(-100, 130), (420, 600), (-80, 80), (-80, 80)]
}
