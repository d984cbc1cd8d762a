import ./fixtures

const peak: Curve = [0, 0, 50, 100, 200, 300, 300, -200, 100, 0, 0, 0]

test "a curve passes through a box that it meets anywhere, edges included" {
  expect TimeBox { first: 1, last: 4, low: 200, high: 500 }.admits(peak)
  expect not TimeBox { first: 1, last: 4, low: 201, high: 500 }.admits(peak)
  expect not TimeBox { first: 5, last: 6, low: 0, high: 299 }.admits(peak)
}

test "a curve passes through a box that it crosses between two times" {
  expect TimeBox { first: 6, last: 7, low: 0, high: 10 }.admits(peak)
}

test "a curve stays inside only if every time does" {
  expect TimeBox { first: 4, last: 6, low: 200, high: 300, fit: :inside }.admits(peak)
  expect not TimeBox { first: 4, last: 7, low: 200, high: 300, fit: :inside }.admits(peak)
}

test "passing through means that one of the curve's lines meets the box" (
  curve: Curve,
  times: (Time, Time),
  levels: (Level, Level),
) {
  (one, other) = (times.0 % curve.size, times.1 % curve.size)
  (first, last) = (min(one, other), max(one, other))
  (low, high) = (min(levels.0, levels.1), max(levels.0, levels.1))
  meets = any from in first..=last {
    to = min(from + 1, last)
    min(curve[from], curve[to]) <= high and max(curve[from], curve[to]) >= low
  }

  expect TimeBox { first, last, low, high }.admits(curve) == meets
}

test "a gene has to satisfy every box, and a silent one is never selected" {
  curves = fixtures.small_study().curves
  up = TimeBox { first: 5, last: 6, low: 200, high: 400 }
  back = TimeBox { first: 10, last: 11, low: -50, high: 50 }
  down = TimeBox { first: 8, last: 8, low: -300, high: -100 }
  expect select(curves, [up]) == [0, 1, 2, 3, 4, 5]
  expect select(curves, [back, up]) == [0, 1, 2, 3, 4, 5]
  expect select(curves, [up, down]) == []
  expect select(curves, []).size == 20
}
