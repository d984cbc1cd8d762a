// Writes an invented experiment as the two files that a researcher would open, for her to copy.
// They aren't marked up for a spreadsheet, which would change the times that start with "+".
import csv
import ../rules/hierarchy { Hierarchy }
import ../text/sheets { place_and_labels }
import ../rules/study { Study }
import ./functions_file { function_columns }
import ./genes_file { gene_columns }

pub fn example_genes(study: Study) -> Text {
  var sheet = csv.Writer.for_programs(',')
  times = study.sampling.samples.map(sample => study.sampling.times[sample.time])
  sheet.write_row(gene_columns + times)

  // An invented locus is numbered along the genome, so this puts the silent genes back in place.
  for gene in (study.background + study.silent).sorted_by(gene => gene.locus[..]) {
    reads = gene.reads.map(count => "{count}")
    sheet.write_row([gene.locus, gene.symbol else ""] + place_and_labels(study, gene) + reads)
  }

  sheet.take_text()
}

pub fn example_functions(hierarchy: Hierarchy) -> Text {
  var sheet = csv.Writer.for_programs(',')
  sheet.write_row(function_columns)
  for label in hierarchy.labels {
    if label.parents.is_empty() { sheet.write_row([label.name, ""]) }
    for parent in label.parents { sheet.write_row([label.name, hierarchy.name(parent)]) }
  }

  sheet.take_text()
}
