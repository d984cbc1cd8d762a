import ./chance { chance_text }
import ./fixtures

fn summary(selected: [Size]) -> List<Text> {
  study = fixtures.small_study()
  rank_functions(study, Set.of(selected)).map(finding => {
    name = study.hierarchy.name(finding.function)
    counts = "{finding.hits.size}/{finding.draw.members}"
    "{name} {counts} p={chance_text(finding.p)} q={chance_text(finding.q)}"
  })
}

// There are 38,760 ways to select 6 genes of 20. Of those, 1 has all of drought, 15 have all of
// proline, 28 are within stress, and 280 have at least five of salt. There are five tests.
test "the rising genes are ranked against the active genes alone" {
  expect summary([0, 1, 2, 3, 4, 5]) == [
    "drought 6/6 p=2.6e-5 q=1.3e-4",
    "proline 5/5 p=3.9e-4 q=9.7e-4",
    "stress 6/8 p=7.2e-4 q=0.0012",
    "salt 5/7 p=0.0072 q=0.0090",
    "growth 0/7 p=1.0 q=1.0",
  ]
}

test "selecting nothing or everything finds nothing, though every function is tested" {
  count = each(0, 20)
  findings = rank_functions(fixtures.small_study(), Set.of(List.filled_by(count, id => id)))
  expect findings.size == 5 and findings.all(finding => finding.p == 0 and finding.q == 0)
}

test "functions that tie are ranked with the fewest genes first, and then the latest" {
  expect summary([]).map(line => line.cut(' ').0)
    == ["proline", "drought", "growth", "salt", "stress"]
}

test "a function that passes alone can fail once it's corrected" {
  // Three genes of three are in growth 35 times in 1,140.
  best = rank_functions(fixtures.small_study(), Set.of([8, 9, 10]))[0]
  expect (chance_text(best.p), chance_text(best.q)) == ("0.031", "0.15")
  expect not best.is_significant() and best.enrichment().is_near(20.0 / 7.0, 1e-9)
}
