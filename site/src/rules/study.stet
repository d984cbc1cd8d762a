// An experiment's genes, sorted into the background and counted under each function. Everything
// else on the page refers to a gene by its position in `background`, so a silent gene has no id,
// and can't be selected or counted.
import ./gene { Curve, Gene }
import ./genome { Chromosome }
import ./hierarchy { Hierarchy }
import ./ids { ids_below }
import ./samples { Sampling }

// A function is tested if it has this many active genes. With fewer it can't show much, and with
// more, as "metabolism" has, it's too vague to be a lead.
pub const least_members = 5
pub const most_members = 400

pub type Study {
  pub readonly hierarchy: Hierarchy,
  pub readonly sampling: Sampling,
  pub readonly chromosomes: List<Chromosome>,
  pub readonly background: List<Gene>,
  pub readonly silent: List<Gene>,
  pub readonly curves: List<Curve>,

  // For each function, these are the ids of the background's genes that belong under it.
  pub readonly members: List<List<Size>>,
}
  claim every gene in @background { gene.is_active() }
  claim every gene in @background { gene.reads.size == @sampling.samples.size }
  claim @curves == @background.map(gene => gene.curve(@sampling))
  claim @members.size == @hierarchy.labels.size
  claim every function, genes in @members { are_members(genes, function, @hierarchy, @background) }

pub fn Study.new(
  take hierarchy: Hierarchy,
  take sampling: Sampling,
  take chromosomes: List<Chromosome>,
  genes: [Gene],
) -> Study {
  // A label from outside the hierarchy leads nowhere, so its gene would quietly go uncounted.
  require genes.all(gene => gene.labels.all(label => label < hierarchy.labels.size))
  require genes.all(gene => gene.reads.size == sampling.samples.size)

  claim result.background == genes.filter(gene => gene.is_active())
  claim result.silent == genes.filter(gene => not gene.is_active())
  claim result.background.size + result.silent.size == genes.size
  claim identical(result.hierarchy, hierarchy) and identical(result.sampling, sampling)

  background = genes.filter(gene => gene.is_active())
  silent = genes.filter(gene => not gene.is_active())
  curves = background.map(gene => gene.curve(sampling))
  members = members_of(hierarchy, background)
  Study { hierarchy, sampling, chromosomes, background, silent, curves, members }
}

// This has no genes and no functions, so nothing can be found in it.
pub fn Study.empty(take sampling: Sampling) -> Study {
  Study(Hierarchy.of([]) else panic("it has no parents"), sampling, [], [])
}

// Whether these are the ids of the genes under a function, in order. So each is there once, however
// many of its labels lead to the function.
spec fn are_members(ids: [Size], function: Size, hierarchy: Hierarchy, genes: [Gene]) -> Bool {
  require function < hierarchy.labels.size

  is_in_order = every later in 0..ids.size {
    every earlier in 0..later { ids[earlier] < ids[later] }
  }

  is_in_order
    and (every id in ids { id < genes.size })
    and every id, gene in genes { ids.has(id) == hierarchy.covers(function, gene.labels) }
}

// Asking each of 5,000 functions about 40,000 genes would be too slow, so this goes up from the
// genes.
fn members_of(hierarchy: Hierarchy, genes: [Gene]) -> List<List<Size>> {
  claim result.size == hierarchy.labels.size
  claim every function, members in result { are_members(members, function, hierarchy, genes) }

  var members = List.filled(hierarchy.labels.size, List<Size>())
  for id, gene in genes {
    invariant every function, ids in members { are_members(ids, function, hierarchy, genes[..id]) }

    count_under(edit members, hierarchy, id, gene.labels)
  }

  members
}

// Adds a gene once to each function that includes any of its labels.
fn count_under(edit members: List<List<Size>>, hierarchy: Hierarchy, id: Size, labels: [Size]) {
  proved require members.size == hierarchy.labels.size, every ids in members { not ids.has(id) }
  claim members.size == old members.size
  claim every function, ids in old members {
    members[function] == if hierarchy.covers(function, labels) { ids + [id] } else { ids }
  }

  for done, label in labels {
    invariant every function, ids in old members {
      members[function] == if hierarchy.covers(function, labels[..done]) { ids + [id] } else { ids }
    }

    spec before = members
    above = hierarchy.above[label]
    for reached, function in above {
      invariant every other, ids in old members {
        members[other] == if above[..reached].has(other) { ids + [id] } else { before[other] }
      }

      if members[function].last() != id { members[function].push(id) }
    }
  }
}

pub proof fn each_gene_counts_once(study: Study, function: Size) {
  require function < study.members.size

  spec members = study.members[function]
  claim every later in 0..members.size {
    every earlier in 0..later { members[earlier] != members[later] }
  }

  claim every id in members { id < study.background.size }
  claim every id, gene in study.background {
    members.has(id) == study.hierarchy.covers(function, gene.labels)
  }
}

// Which functions are tested is settled before anything is selected. Leaving out those that a
// selection happens to miss would make the correction too kind.
pub fn Study.tested_functions(self) -> List<Size> {
  claim every function in result { function < @members.size }
  claim every function, genes in @members { result.has(function) == (5 <= genes.size <= 400) }

  // A function that was listed twice would count twice in the correction.
  claim result.all_distinct(function => function)
  claim result.size == @members.count(genes => 5 <= genes.size <= 400)

  ids_below(@members.size)
    .filter(function => least_members <= @members[function].size <= most_members)
}

// Whether each of these ids is that of a gene in the background.
pub fn Study.has_genes(self, ids: Set<Size>) -> Bool { ids.all(id => id < @background.size) }

pub fn Study.gene_count(self) -> Int { @background.size + @silent.size }
