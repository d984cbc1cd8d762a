import ../rules/enrichment { rank_functions }
import ../rules/fixtures
import ../rules/folding { leads_of }
import ../rules/gene { Reads }
import ../rules/genome { Place }

// The writer may put any cell in quotes, so this reads the cells back.
fn rows_of(sheet: Str) -> List<Text> { csv.rows(sheet, ',').map(cells => cells.join("|")) }

test "the genes' sheet has each selected gene's own row, under the right headings" {
  study = fixtures.study_of([
    Gene { locus: "silent", reads: List.filled(12, u32(0)), labels: [fixtures.pollen] },
    Gene { locus: "left out", reads: List.filled(12, u32(50)), labels: [fixtures.growth] },
    Gene {
      locus: "Dr2g0007",
      symbol: "PCS1",
      place: Place { chromosome: 1, kilobase: 1500 },
      reads: [99, 199, 399, 49, 24, 149, 99, 99, 99, 99, 99, 98],
      labels: [fixtures.proline, fixtures.salt],
    },
    Gene {
      locus: "Dr5g0001",
      place: Place { chromosome: 4, kilobase: 20 },
      reads: List.filled(12, u32(50)),
    },
  ])

  headings = "locus|name|chromosome|kilobase|labels|log2 at day 0|log2 at day 2|log2 at day 4|"
    + "log2 at day 6|log2 at day 8|log2 at day 10|log2 at day 12|log2 at +1 h|log2 at +6 h|"
    + "log2 at +1 d|log2 at +2 d|log2 at +4 d"
  expect rows_of(genes_sheet(study, [1, 2])) == [
    headings,
    "Dr2g0007|PCS1|2|1500|proline; salt|"
      + "0.00|1.00|2.00|-1.00|-2.00|0.58|0.00|0.00|0.00|0.00|0.00|-0.01",
    "Dr5g0001|Dr5g0001|5|20|" + "|0.00".repeat(12),
  ]
  expect rows_of(genes_sheet(study, [])) == [headings]
}

type TwelveReads = Reads where it.size == 12

test "each level in the genes' sheet is what the gene's reads give" (drawn: TwelveReads) {
  // Two samples of 10 reads make it active.
  reads = drawn[..10] + [10, 10]
  study = fixtures.study_of([Gene { locus: "g", reads }])
  levels = csv.rows(genes_sheet(study, [0]), ',')[1][5..]
  expect levels.size == 12
  for time, cell in levels {
    level = cell.to_float() else panic("{cell} isn't a number")
    change = (F64(reads[time]) + 1.0) / (F64(reads[0]) + 1.0)
    expect (level - 0.00500001).exp2() <= change <= (level + 0.00500001).exp2()
  }
}

// Of the 38,760 selections, 1, 15, 28 and 280 do as well as this one (see enrichment.tests).
test "the tests' sheet has every test in order, with what became of it" {
  study = fixtures.small_study()
  findings = rank_functions(study, Set.of([0, 1, 2, 3, 4, 5]))
  expect rows_of(tests_sheet(study, findings, leads_of(findings, 84))) == [
    "function|selected in function|active in function|selected|active|"
      + "minus log10 p|minus log10 q|outcome",
    "drought|6|6|6|20|4.588|3.889|lead",
    "proline|5|5|6|20|3.412|3.014|lead",
    "stress|6|8|6|20|3.141|2.919|folded under drought",
    "salt|5|7|6|20|2.141|2.044|folded under proline",
    "growth|0|7|6|20|0.000|0.000|not significant",
  ]
}
