// Makes a study from a researcher's two files, or says why it can't.
import ../rules/depth { depths_of }
import ../rules/gene { least_reads, least_samples }
import ../rules/study { Study }
import ./functions_file { read_functions }
import ./genes_file { read_gene_rows, read_genes }
import ./rows { Fault }

pub data TextFile { name: Text, text: Text }
pub data Refusal { reason: Text }

pub fn study_from(genes_file: TextFile, functions_file: TextFile, corrects_depth: Bool) -> Study {
  // No row is dropped or counted twice, and there's something to look at.
  claim if succeeds {
    result.background.size + result.silent.size == read_gene_rows(genes_file.text).rows.size
  }

  claim if succeeds { result.background.size > 0 }
  claim if succeeds and not corrects_depth {
    every sample in result.sampling.samples { sample.depth == 1.0 }
  }

  hierarchy = read_functions(functions_file.text) catch fault {
    fail refusal_at(fault, "functions", functions_file.name)
  }

  file = read_genes(genes_file.text, hierarchy) catch fault {
    fail refusal_at(fault, "genes", genes_file.name)
  }

  if not file.genes.any(gene => gene.is_active()) {
    fail Refusal {
      reason: "No gene in {genes_file.name} is active. That takes at least {least_reads} reads in "
        + "{least_samples} samples or more.",
    }
  }

  var sampling = file.sampling
  if corrects_depth {
    depths = depths_of(file.genes, sampling.samples.size) else fail Refusal {
      reason: "Depth can't be worked out, since no gene in {genes_file.name} has reads in every "
        + "sample. Untick the correction to open it as it is.",
    }

    for sample, depth in depths { sampling.samples[sample].depth = depth }
  }

  Study(hierarchy, sampling, file.chromosomes, file.genes)
}

fn refusal_at(fault: Fault, kind: Str, name: Str) -> Refusal {
  Refusal { reason: "In the {kind} file, {name}, line {fault.line}: {fault.reason}" }
}
