// An experiment's genes, sorted into the background and counted under each function. Everything
// else on the page refers to a gene by its position in `background`, so a silent gene has no id,
// and can't be selected or counted.
import ./gene { Curve, Gene }
import ./genome { Chromosome }
import ./hierarchy { Hierarchy }
import ./ids { ids_below }
import ./samples { Sampling, invented_sampling }

// A function is tested if it has this many active genes. With fewer it can't show much, and with
// more, as "metabolism" has, it's too vague to be a lead.
pub const least_members = 5
pub const most_members = 400

pub type Study {
  pub readonly hierarchy: Hierarchy,
  pub readonly sampling: Sampling,
  pub readonly chromosomes: List<Chromosome>,
  pub readonly background: List<Gene>,
  pub readonly silent: List<Gene>,
  pub readonly curves: List<Curve>,

  // For each function, these are the ids of the background's genes that belong under it.
  pub readonly members: List<List<Size>>,
}
  claim every gene in @background { gene.is_active() }
  claim @curves == @background.map(gene => gene.curve(@sampling))
  claim @members.size == @hierarchy.labels.size
  claim every function, genes in @members {
    genes == genes_under(function, @hierarchy, @background)
  }

pub fn Study.new(
  take hierarchy: Hierarchy,
  take sampling: Sampling,
  take chromosomes: List<Chromosome>,
  genes: [Gene],
) -> Study {
  // A label from outside the hierarchy leads nowhere, so its gene would quietly go uncounted.
  require genes.all(gene => gene.labels.all(label => label < hierarchy.labels.size))

  claim result.background == genes.filter(gene => gene.is_active())
  claim result.silent == genes.filter(gene => not gene.is_active())
  claim identical(result.hierarchy, hierarchy) and identical(result.sampling, sampling)

  background = genes.filter(gene => gene.is_active())
  silent = genes.filter(gene => not gene.is_active())
  curves = background.map(gene => gene.curve(sampling))
  members = members_of(hierarchy, background)
  Study { hierarchy, sampling, chromosomes, background, silent, curves, members }
}

// This has no genes and no functions, so nothing can be found in it.
pub fn Study.empty() -> Study {
  Study(Hierarchy.of([]) else panic("it has no parents"), invented_sampling, [], [])
}

// Each gene is asked about once, so it doesn't matter how many of its labels lead to the function.
spec fn genes_under(function: Size, hierarchy: Hierarchy, genes: [Gene]) -> List<Size> {
  require function < hierarchy.labels.size

  ids_below(genes.size).filter(id => hierarchy.covers(function, genes[id].labels))
}

// Asking each of 5,000 functions about 40,000 genes would be too slow, so this goes up from the
// genes.
fn members_of(hierarchy: Hierarchy, genes: [Gene]) -> List<List<Size>> {
  claim result.size == hierarchy.labels.size
  claim every function, members in result { members == genes_under(function, hierarchy, genes) }

  var members = List.filled(hierarchy.labels.size, List<Size>())
  for id, gene in genes {
    for label in gene.labels {
      for function in hierarchy.above[label] {
        if members[function].last() != id { members[function].push(id) }
      }
    }
  }

  members
}

pub proof fn each_gene_counts_once(study: Study, function: Size) {
  require function < study.members.size

  spec members = study.members[function]
  claim every later in 0..members.size {
    every earlier in 0..later { members[earlier] != members[later] }
  }

  claim every id in members { id < study.background.size }
  claim every id, gene in study.background {
    members.has(id) == study.hierarchy.covers(function, gene.labels)
  }
}

// Which functions are tested is settled before anything is selected. Leaving out those that a
// selection happens to miss would make the correction too kind.
pub fn Study.tested_functions(self) -> List<Size> {
  claim every function in result { function < @members.size }
  claim every function, genes in @members { result.has(function) == (5 <= genes.size <= 400) }

  // A function that was listed twice would count twice in the correction.
  claim result.all_distinct(function => function)
  claim result.size == @members.count(genes => 5 <= genes.size <= 400)

  ids_below(@members.size)
    .filter(function => least_members <= @members[function].size <= most_members)
}

// Whether each of these ids is that of a gene in the background.
pub fn Study.has_genes(self, ids: Set<Size>) -> Bool { ids.all(id => id < @background.size) }

pub fn Study.gene_count(self) -> Int { @background.size + @silent.size }
