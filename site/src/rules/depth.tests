fn depths(reads: [List<u32>]) -> List<Text>? {
  (try depths_of(reads.map(it => Gene { locus: "g", reads: it }), 2)).map(it => it.to_fixed(3))
}

test "a depth is the median of the ratios, so one gene that responds doesn't move it" {
  expect depths([[100, 400], [1, 4], [1, 1_000_000]]) == ["0.500", "2.000"]
}

test "with an even number of genes, it's halfway between the middle two" {
  expect depths([[100, 400], [10, 160]]) == ["0.375", "3.000"]
}

test "a gene with no reads in some sample is left out, and then there may be none" {
  expect depths([[0, 400], [9, 9], [400, 0]]) == ["1.000", "1.000"]
  expect depths([[0, 400], [400, 0]]) is none
}
