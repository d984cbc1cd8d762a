// Invents an experiment. The same seed always gives the same one.
import random { Rng }
import ../rules/gene { Gene, Reads }
import ../rules/genome { Place }
import ../rules/study { Study }
import ./catalog { Catalog, Family }
import ./design { invented_chromosomes, invented_sampling }
import ./responses { Response, responses, silent_families }

const gene_count = 6000
const quiet_count = 1400

const last_seed = 9999

pub type Seed = Int where 1 <= it <= last_seed

pub fn seed_after(seed: Seed) -> Seed { seed % last_seed + 1 }

pub fn invent(seed: Seed) -> Study {
  var inventor = Inventor { rng: random.new(seed), catalog: Catalog.standard() }
  for response in responses { inventor.add_responders(response) }
  for _ in 0..quiet_count { inventor.add_quiet_gene() }
  while inventor.genes.size < gene_count { inventor.add_steady_gene() }
  Study(
    inventor.catalog.hierarchy,
    invented_sampling,
    invented_chromosomes,
    with_loci(inventor.genes),
  )
}

type Inventor {
  rng: Rng,
  catalog: Catalog,
  genes: List<Gene> = [],
  family_sizes: Map<Text, Int> = Map(),
}

// The first of a response's families sits mostly in one cluster, as duplicated genes often do.
fn Inventor.add_responders(edit self, response: Response) {
  var families = response.families.map(symbol => @catalog.family(symbol))
  if families.is_empty() { families.push(@any_family()) }
  cluster = @any_place()
  for _ in 0..response.genes {
    family = if @rng.chance(0.5) { @rng.choice(families) } else { @usual_family() }
    is_clustered = family == families[0] and @rng.chance(0.6)
    place = if is_clustered { @place_near(cluster) } else { @any_place() }
    strength = 0.5 + 0.75 * @rng.float()
    reads = @measure(response.shape.map(change => change * strength), @active_baseline())
    @add(family, place, reads)
  }
}

fn Inventor.add_steady_gene(edit self) {
  reads = @measure(List.filled(invented_sampling.times.size, 0.0), @active_baseline())
  @add(@usual_family(), @any_place(), reads)
}

// Most of these are silent, though a few reach the threshold by luck.
fn Inventor.add_quiet_gene(edit self) {
  symbol = silent_families[@rng.below(silent_families.size)]
  family = if @rng.chance(0.4) { some(@catalog.family(symbol)) } else { @usual_family() }
  reads = @measure(List.filled(invented_sampling.times.size, 0.0), 6.0 * @rng.float().powi(3))
  @add(family, @any_place(), reads)
}

fn Inventor.add(edit self, family: Family?, place: Place, take reads: Reads) {
  var gene = Gene { locus: "", place, reads }
  if family is some(main) {
    @family_sizes.get_or_insert(main.symbol, 0) += 1
    gene.symbol = "{main.symbol}{@family_sizes.get_or_insert(main.symbol, 0)}"
    @give_labels(edit gene, main)
    if @rng.chance(0.3) { @give_labels(edit gene, @any_family()) }
  }

  @genes.push(gene)
}

// Curators often give a gene a label and its parent too, so that's done here.
fn Inventor.give_labels(edit self, edit gene: Gene, family: Family) {
  gene.labels.push_unique(family.label)
  for companion in family.companions {
    if @rng.chance(0.92) { gene.labels.push_unique(companion) }
  }

  for parent in @catalog.hierarchy.labels[family.label].parents {
    if @rng.chance(0.2) { gene.labels.push_unique(parent) }
  }
}

fn Inventor.any_family(edit self) -> Family {
  @catalog.families[@rng.below(@catalog.families.size)]
}

// Nobody knows what a fifth of the genes do.
fn Inventor.usual_family(edit self) -> Family? {
  if @rng.chance(0.2) { none } else { @any_family() }
}

fn Inventor.active_baseline(edit self) -> F64 { (8.0 + 1.3 * @rng.normal()).exp2() }

// A gene wanders a little from its shape, and counting its reads adds noise of its own.
fn Inventor.measure(edit self, shape: [F64], baseline: F64) -> Reads {
  restlessness = 0.07 + 0.3 * @rng.float().powi(3)
  var drift = 0.0, reads = List<u32>()
  for change in shape {
    drift = 0.8 * drift + restlessness * @rng.normal()
    mean = baseline * (change + drift).clamp(-5.5, 5.5).exp2()
    counted = mean + mean.sqrt() * @rng.normal()
    reads.push(u32(counted.round().to_int_clamped(0, 1_000_000_000)))
  }

  reads
}

// Genes are scarce around a centromere.
fn Inventor.any_place(edit self) -> Place {
  loop {
    chromosome =
      @rng.weighted(invented_chromosomes.map(it => F64(it.length))) else panic("no chromosomes")
    kilobase = @rng.below(invented_chromosomes[chromosome].length)
    centromere = invented_chromosomes[chromosome].centromere else panic("each has one")
    distance = (kilobase - centromere).abs()
    if distance > 300 + @rng.below(2000) { return Place { chromosome, kilobase } }
  }
}

fn Inventor.place_near(edit self, center: Place) -> Place {
  last = invented_chromosomes[center.chromosome].length - 1
  Place { ..center, kilobase: (center.kilobase + @rng.between(-150, 150)).clamp(0, last) }
}

// Puts the genes in the genome's order, and numbers them along each chromosome.
fn with_loci(genes: [Gene]) -> List<Gene> {
  var ordered = genes.sorted_by(gene => (place_of(gene).chromosome, place_of(gene).kilobase))
  var counts = List.filled(invented_chromosomes.size, 0)
  for edit gene in ordered {
    chromosome = place_of(gene).chromosome
    counts[chromosome] += 1
    gene.locus = "Dr{chromosome + 1}g{counts[chromosome].zero_pad(4)}"
  }

  ordered
}

pub fn place_of(gene: Gene) -> Place { gene.place else panic("every invented gene has a place") }
