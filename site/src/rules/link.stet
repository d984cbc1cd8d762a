// How boxes are written in the page's address, as in "4.6.250.560.through_10.11.-70.70.inside".
import ./boxes { Fit, TimeBox }
import ./gene { Level }
import ./samples { Time, TimeCount }

pub fn write_boxes(boxes: [TimeBox]) -> Text {
  boxes.map(box => "{box.first}.{box.last}.{box.low}.{box.high}.{box.fit.name}").join("_")
}

// Returns none if any box is damaged or goes past the last time, since the rest would select other
// genes than were meant.
pub fn read_boxes(text: Str, time_count: TimeCount) -> List<TimeBox>? {
  claim if result is some(boxes) {
    every box in boxes { box.last < time_count }
  }

  var boxes = List<TimeBox>()
  if text.is_empty() { return boxes }
  for part in text.split('_') { boxes.push(try read_box(part, time_count)) }
  boxes
}

fn read_box(text: Str, time_count: TimeCount) -> TimeBox? {
  [a, b, c, d, fit] = text.split('.').list() else return none
  (first, last) = (try Time.of(try a.to_int()), try Time.of(try b.to_int()))
  (low, high) = (try Level.of(try c.to_int()), try Level.of(try d.to_int()))
  if first > last or last >= time_count or low > high { return none }
  TimeBox { first, last, low, high, fit: try Fit.from_name(fit) }
}

test "any boxes are read back as they were written" (boxes: List<TimeBox>) {
  expect read_boxes(write_boxes(boxes), 24) == boxes
}

test "damaged boxes are refused" {
  text = each(
    "4.6.0",
    "6.4.0.10.inside",
    "4.12.0.10.inside",
    "4.6.10.0.inside",
    "4.6.0.601.inside",
    "4.6.0.10.over",
    "4.6.0.10.inside_",
  )
  expect read_boxes(text, 12) is none
}
