import ./fixtures

test "a function with too few active genes to be tested still has a tally" {
  tally = tally_of(fixtures.small_study(), Set.of([0, 1, 15]), fixtures.pollen)
  expect tally.hits == Set.of([15])
  expect tally.draw == Draw { background: 20, members: 1, selected: 3 }
}

test "so does a function with no active genes" {
  tally = tally_of(fixtures.study_of([]), Set(), fixtures.pollen)
  expect tally.hits.size == 0 and tally.draw.expected_hits() == 0.0
}

test "the missed genes are the function's active ones that aren't selected" {
  study = fixtures.small_study()
  expect missed_genes(study, Set.of([0, 2, 15]), fixtures.proline) == [1, 3, 4]
  expect missed_genes(study, Set.of([0, 2, 15]), fixtures.pollen) == []
}
