// The selection and its tests as CSV, to take to other tools.
import csv
import ../rules/chance { decades }
import ../rules/enrichment { Finding }
import ../rules/folding { Lead, outcome_of }
import ../rules/gene { Gene }
import ../rules/study { Study }

pub fn genes_sheet(study: Study, selected: [Size]) -> Text {
  var sheet = csv.Writer.for_people(',')
  times = study.sampling.times.map(time => "log2 at {time}")
  sheet.write_row(["locus", "name", "chromosome", "kilobase", "labels"] + times)
  for id in selected {
    gene = study.background[id]
    levels = gene.true_levels(study.sampling).map(level => (F64(level) / 100.0).to_fixed(2))
    sheet.write_row([gene.locus, gene.name()] + place_and_labels(study, gene) + levels)
  }

  sheet.take_text()
}

pub fn place_and_labels(study: Study, gene: Gene) -> List<Text> {
  labels = gene.labels.map(label => study.hierarchy.name(label)).join("; ")
  place = gene.place else return ["", "", labels]
  [study.chromosomes[place.chromosome].name, "{place.kilobase}", labels]
}

// A p may be too small for a spreadsheet's numbers, so its logarithm is written.
pub fn tests_sheet(study: Study, findings: [Finding], leads: [Lead]) -> Text {
  var sheet = csv.Writer.for_people(',')
  sheet.write_row([
    "function", "selected in function", "active in function", "selected", "active",
    "minus log10 p", "minus log10 q", "outcome",
  ])
  for finding in findings {
    draw = finding.draw
    sheet.write_row([
      study.hierarchy.name(finding.function),
      "{finding.hits.size}",
      "{draw.members}",
      "{draw.selected}",
      "{draw.background}",
      decades(finding.p).to_fixed(3),
      decades(finding.q).to_fixed(3),
      outcome_of(finding, leads, study.hierarchy),
    ])
  }

  sheet.take_text()
}
