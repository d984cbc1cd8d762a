test "an outline gives parents, families and companions" {
  catalog = Catalog.read("""
    stress
      drought
      salt
        proline | family PCS | under drought | with growth
    growth
    """)

  expect catalog.hierarchy.labels.map(label => label.parents) == [[], [0], [0], [2, 1], []]
  expect catalog.families == [Family { symbol: "PCS", label: 3, companions: [4] }]
}

test "the standard catalog repeats no name, and gives genes a way into every label" {
  catalog = Catalog.standard()
  labels = catalog.hierarchy.labels
  given = catalog.families.flat_map(family => [family.label] + family.companions)
  expect Set.of(labels.map(label => label.name)).size == labels.size
  expect Set.of(catalog.families.map(family => family.symbol)).size == catalog.families.size
  expect every id in 0..labels.size { catalog.hierarchy.covers(id, given) }
}
