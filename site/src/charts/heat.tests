import ../rules/samples { Time }

fn spike(time: Time, level: Int) -> Curve {
  List.filled_by(12, at => if at == time { level } else { 0 })
}

test "hits come first, then risers, early ones and strong ones" {
  curves = [
    spike(2, -300), spike(9, 100), spike(3, 100), spike(3, 400), spike(11, -50), spike(1, 9),
  ]
  expect heat_order(curves, [0, 1, 2, 3, 4], Set.of([4])) == [4, 3, 2, 1, 0]
}

test "rows are averaged only when there are too many" {
  curves = [spike(1, 100), spike(1, 200), spike(1, -400)]
  expect bands_of(curves, [2, 0, 1], 5).map(band => band.levels[1]) == [-400, 100, 200]
  expect bands_of(curves, [2, 0, 1], 2).map(band => band.levels[1]) == [-400, 150]
}

test "with no rows there are no bands" { expect bands_of([spike(1, 100)], [], 5) == [] }
