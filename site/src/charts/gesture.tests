import ./scale { x_of, y_of }

const box = TimeBox { first: 3, last: 5, low: 100, high: 300, fit: :inside }

fn at(time: Time, level: Level) -> Spot { Spot { x: x_of(time, 12), y: y_of(level) } }

fn dragged(grip: Grip, from: Spot, to: Spot) -> List<TimeBox> {
  Drag { grip, from, to }.applied_to([box], 12)
}

test "a new box is the same whichever corner it's drawn from, and snaps to tenths" {
  drawn = TimeBox { first: 2, last: 7, low: -150, high: 420 }
  expect dragged(:new_box, at(2, -148), at(7, 423)) == [box, drawn]
  expect dragged(:new_box, at(7, -150), at(2, 420)) == [box, drawn]
}

test "a box that's drawn past the chart's edges ends at them" {
  expect dragged(:new_box, at(9, 0), Spot { x: 3.0, y: -2.0 })[1]
    == TimeBox { first: 9, last: 11, low: 0, high: 600 }
}

test "a box keeps its size and its fit when it's moved into a corner" {
  expect dragged(:whole(0), at(4, 200), Spot { x: -5.0, y: 9.0 })
    == [TimeBox { first: 0, last: 2, low: -600, high: -400, fit: :inside }]
}

test "a handle moves only its own edges, and may cross the others" {
  expect dragged(:handle(0, :top), at(4, 300), at(9, 450)) == [TimeBox { ..box, high: 450 }]
  expect dragged(:handle(0, :bottom_left), at(3, 100), at(8, 400))
    == [TimeBox { first: 5, last: 8, low: 300, high: 400, fit: :inside }]
}

test "arrows move a box, and with Shift they resize it down to a point" {
  expect nudged(box, "ArrowLeft", false, 11) == TimeBox { ..box, first: 2, last: 4 }
  expect nudged(box, "ArrowUp", true, 11) == TimeBox { ..box, high: 310 }
  expect nudged(box, "x", false, 11) is none
  point = TimeBox { first: 3, last: 3, low: 0, high: 0 }
  expect nudged(point, each("ArrowLeft", "ArrowDown"), true, 11) == point
}

// A handle may be outside the chart, and so may a pointer, so these reach well past each edge.
type Column = Int where -12 <= it <= 24
type Tenths = Int where -180 <= it <= 180

fn anywhere(place: (Column, Tenths)) -> Spot {
  Spot { x: (F64(place.0) + 0.5) / 12.0, y: 0.5 - F64(place.1) / 120.0 }
}

test "a corner goes as far as the pointer does, until the corner itself meets the chart's edge" (
  from: (Column, Tenths),
  to: (Column, Tenths),
) {
  (handle, held, opposite) = each(
    (Handle.top_left, (3, 300), (5, 100)),
    (Handle.top_right, (5, 300), (3, 100)),
    (Handle.bottom_left, (3, 100), (5, 300)),
    (Handle.bottom_right, (5, 100), (3, 300)),
  )
  time = (held.0 + to.0 - from.0).clamp(0, 11)
  level = (held.1 + 10 * (to.1 - from.1)).clamp(-600, 600)
  after = dragged(:handle(0, handle), anywhere(from), anywhere(to))[0]
  expect after.first == min(time, opposite.0) and after.last == max(time, opposite.0)
  expect after.low == min(level, opposite.1) and after.high == max(level, opposite.1)
}

test "on a chart of three times, a box is drawn in thirds and stops at the third" {
  (left, middle) = (Spot { x: 0.1, y: 0.5 }, Spot { x: 0.6, y: 0.25 })
  drawn = Drag { grip: :new_box, from: left, to: middle }.applied_to([], 3)
  expect drawn == [TimeBox { first: 0, last: 1, low: 0, high: 300 }]
  expect Drag { grip: :whole(0), from: left, to: Spot { x: 4.0, y: 0.5 } }.applied_to(drawn, 3)
    == [TimeBox { first: 1, last: 2, low: 0, high: 300 }]
}
