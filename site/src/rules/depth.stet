// Works out how deeply each sample was sequenced, beside the others.
import sorted
import ./gene { Gene }

// A sample's depth is the median, over the genes with reads in every sample, of the gene's reads
// there divided by its geometric mean. Returns none if there's no such gene.
pub fn depths_of(genes: [Gene], sample_count: Size) -> List<F64>? {
  claim (result is none) == every gene in genes { gene.reads.has(0) }

  everywhere = genes.filter(gene => not gene.reads.has(0))
  if everywhere.is_empty() { return none }
  means =
    everywhere.map(gene => (gene.reads.sum(reads => F64(reads).ln()) / F64(sample_count)).exp())
  List.filled_by(sample_count, sample => {
    median(List.filled_by(means.size, at => F64(everywhere[at].reads[sample]) / means[at]))
  })
}

fn median(ratios: [F64]) -> F64 {
  (sorted.quantiles(ratios, [0.5]) else panic("there's a ratio, and each is a number"))[0]
}
