import ../invented/experiment { Seed, invent }
import ../rules/boxes { select }
import ../rules/enrichment { Finding, rank_functions }
import ../rules/folding { leads_of }
import ../invented/starting_points { StartingPoint }
import ./opening { TextFile, study_from }

fn reopened(study: Study, genes: Str, corrects_depth: Bool) -> Study {
  functions = TextFile { name: "functions.csv", text: example_functions(study.hierarchy) }
  study_from(TextFile { name: "genes.csv", text: genes }, functions, corrects_depth)
}

fn findings_for(study: Study, point: StartingPoint) -> List<Finding> {
  rank_functions(study, Set.of(select(study.curves, point.boxes())))
}

test "an invented experiment, opened uncorrected, has the same genes, tests and leads" {
  set_time_limit(2m)
  seed: Seed = each(1, 2, 777, 9999)
  invented = invent(seed)
  own = reopened(invented, example_genes(invented), false)
  expect own.background == invented.background and own.silent == invented.silent
  expect own.hierarchy.labels == invented.hierarchy.labels and own.sampling == invented.sampling
  expect own.chromosomes.map(it => it.name) == ["1", "2", "3", "4", "5"]
  for point in StartingPoint.all {
    expect leads_of(findings_for(own, point), 70) == leads_of(findings_for(invented, point), 70)
    expect findings_for(own, point) == findings_for(invented, point)
  }
}

test "the correction takes out a doubling of every gene's reads on day 0" {
  invented = invent(1)
  var sheet = csv.Writer.for_programs(',')
  for line, row in csv.rows(example_genes(invented), ',') {
    day_0 = if line == 0 { row[5] } else { "{2 * (row[5].to_int() else panic("it's a number"))}" }
    sheet.write_row(row[..5] + [day_0] + row[6..])
  }

  doubled = sheet.take_text()
  raw = reopened(invented, doubled, false)
  expect raw.background.size == 4656 and findings_for(raw, :deep_drought)[0].draw.selected == 46

  corrected = reopened(invented, doubled, true)
  best = findings_for(corrected, :deep_drought)[0]
  expect corrected.background.size == 4656 and best.draw.selected == 204
  expect corrected.sampling.samples[0].depth.to_fixed(2) == "1.88"
  expect corrected.hierarchy.name(best.function) == "osmotic adjustment"
  expect best.hits.size == 47 and best.draw.members == 189
}
