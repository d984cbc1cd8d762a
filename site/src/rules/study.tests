import ./fixtures

test "silent genes are left out of the background and of every function" {
  study = fixtures.small_study()
  expect (study.background.size, study.silent.size, study.gene_count()) == (20, 10, 30)
  expect study.members[fixtures.proline] == [0, 1, 2, 3, 4]
  expect study.members[fixtures.pollen] == [15]
}

test "a gene with four paths to a function counts once under it" {
  expect fixtures.small_study().members[fixtures.stress] == [0, 1, 2, 3, 4, 5, 6, 7]
}

test "a function needs five active genes to be tested, whatever its silent ones" {
  expect fixtures.small_study().tested_functions() == [0, 1, 2, 3, 4]
}

test "a function with more than 400 active genes isn't tested" {
  gene = Gene { locus: "gene", reads: List.filled(12, u32(50)), labels: [fixtures.growth] }
  expect fixtures.study_of(List.filled(400, gene)).tested_functions() == [4]
  expect fixtures.study_of(List.filled(401, gene)).tested_functions() == []
}

test "a study may have no genes" {
  study = fixtures.study_of([])
  expect study.gene_count() == 0 and study.tested_functions() == []
}
