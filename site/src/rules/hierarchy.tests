// Proline can be reached from stress along two paths.
fn diamond() -> Hierarchy {
  Hierarchy.of([
    Label { name: "stress" },
    Label { name: "drought", parents: [0] },
    Label { name: "salt", parents: [0] },
    Label { name: "proline", parents: [1, 2] },
    Label { name: "growth" },
  ]) else panic("the parents come first")
}

fn functions_covering(given: [Size]) -> List<Text> {
  hierarchy = diamond()
  ids_below(5).filter(id => hierarchy.covers(id, given)).map(id => hierarchy.name(id))
}

test "a label leads up through every parent, and never down or sideways" {
  expect functions_covering([3]) == ["stress", "drought", "salt", "proline"]
  expect functions_covering([1]) == ["stress", "drought"]
  expect functions_covering([2, 4]) == ["stress", "salt", "growth"]
  expect functions_covering([]) == []
}

test "a label that's its own ancestor is refused" {
  expect Hierarchy.of([Label { name: "a", parents: [0] }]) is none
  expect Hierarchy.of([Label { name: "a", parents: [1] }, Label { name: "b", parents: [0] }])
    is none
}

test "labels are found by name, and know their children" {
  expect diamond().find("salt") == 2 and diamond().find("frost") is none
  expect diamond().children(0) == [1, 2] and diamond().children(2) == [3]
}

test "a ladder with 2 to the 99th paths from its foot is read at once" {
  rungs = List.filled_by(200, id => {
    Label { name: "{id}", parents: if id < 2 { [] } else { [id / 2 * 2 - 2, id / 2 * 2 - 1] } }
  })

  ladder = Hierarchy.of(rungs) else panic("the parents come first")
  expect ids_below(200).filter(id => not ladder.covers(id, [199])) == [198]
}
