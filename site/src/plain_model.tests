// A slow, plain version of the whole analysis, for the page's tests to compare with. It shares no
// code with the rules, and takes only the invented genes and labels from them.
import ./invented/catalog { Catalog }
import ./invented/experiment { Seed, invent, place_of }
import ./rules/gene { Gene }
import ./rules/genome { Place }
import ./rules/hierarchy { Label }

// These are the invented twelve.
pub const plain_times: List<Text> = [
  "day 0", "day 2", "day 4", "day 6", "day 8", "day 10", "day 12",
  "+1 h", "+6 h", "+1 d", "+2 d", "+4 d",
]

// `true_levels` are what its reads give, and `levels` are those as they're drawn, within ±6.
// `labels` are those that it was given, and `functions` are all that it belongs under.
pub data PlainGene {
  gene: Gene,
  place: Place,
  true_levels: List<F64>,
  levels: List<F64>,
  labels: List<Text>,
  functions: Set<Text>,
}

// This is how far it gets from day 0, either way, in hundredths.
pub fn PlainGene.strength(self) -> Int {
  @true_levels.map(level => (level.abs() * 100.0).round().to_int_clamped()).max() else 0
}

// This is its highest level, in hundredths.
pub fn PlainGene.highest(self) -> Int {
  @true_levels.map(level => (level * 100.0).round().to_int_clamped()).max() else 0
}

pub data PlainTest {
  name: Text,
  hits: Int,
  hit_loci: Set<Text>,
  members: Int,
  expected: F64,
  p: F64,
  q: F64 = 1.0,
}

pub data PlainLead { name: Text, folded: List<Text> }

pub fn active_genes(seed: Seed = 1) -> List<PlainGene> {
  study = invent(seed)
  active = (study.background + study.silent).filter(gene => gene.reads.sorted()[10] >= 10)
  active.map(gene => PlainGene {
    gene,
    place: place_of(gene),
    true_levels: levels_from(gene.reads),
    levels: levels_from(gene.reads).map(level => level.clamp(-6.0, 6.0)),
    labels: gene.labels.map(id => study.hierarchy.labels[id].name),
    functions: names_above(gene.labels, study.hierarchy.labels),
  })
}

fn levels_from(reads: [u32]) -> List<F64> {
  reads.map(n => ((F64(n) + 1.0).log2() - (F64(reads[0]) + 1.0).log2()).round_to(2))
}

fn names_above(given: [Size], labels: [Label]) -> Set<Text> {
  var names = Set<Text>(), waiting = given.list()
  while waiting.pop() is some(id) {
    names.add(labels[id].name)
    waiting.extend(labels[id].parents)
  }

  names
}

pub data PlainBox { first: Size, last: Size, low: F64, high: F64, stays_inside: Bool = false }

pub data Analysis {
  background: List<PlainGene>,
  selected: List<PlainGene>,
  tests: List<PlainTest>,
  leads: List<PlainLead>,
}

pub fn plain_box(first: Size, last: Size, low: F64, high: F64) -> PlainBox {
  PlainBox { first, last, low, high }
}

fn passes(gene: PlainGene, through: PlainBox) -> Bool {
  levels = gene.levels[through.first..through.last + 1]
  if through.stays_inside {
    return levels.all(level => through.low <= level <= through.high)
  }

  meets(levels, through.low, through.high)
}

fn is_listed(it: PlainGene, entries: [Text]) -> Bool {
  entries.any(entry => {
    entry.equals_no_case_ascii(it.gene.locus) or entry.equals_no_case_ascii(it.gene.name())
  })
}

// Selects, tests and folds, as the page would with these boxes, this slider and any list.
pub fn analyze(seed: Seed, boxes: [PlainBox], percent: Int, list: List<Text>? = none) -> Analysis {
  background = active_genes(seed: seed)
  listed = background.filter(gene => list.map(entries => is_listed(gene, entries)) else true)
  selected = listed.filter(gene => boxes.all(it => passes(gene, it)))
  tests = plain_tests(background, selected)
  Analysis { background, selected, tests, leads: plain_leads(tests, percent) }
}

pub fn Analysis.test_of(self, name: Str) -> PlainTest {
  @tests.first_where(it => it.name == name) else panic("{name} isn't tested")
}

// These are the boxes that the page opens with, and the genes that they select.
pub const deep_drought: List<PlainBox> = [plain_box(4, 6, 2.5, 5.6), plain_box(10, 11, -0.7, 0.7)]

pub fn rises_in_deep_drought(gene: PlainGene) -> Bool { deep_drought.all(it => passes(gene, it)) }

pub fn first_analysis(percent: Int = 70) -> Analysis { analyze(1, deep_drought, percent) }

pub fn meets(levels: [F64], low: F64, high: F64) -> Bool {
  not levels.all(level => level < low) and not levels.all(level => level > high)
}

// Returns every test, with the smallest p first. A tie goes to the function with fewer genes, and
// then to the one that's later in the hierarchy.
fn plain_tests(background: [PlainGene], selected: [PlainGene]) -> List<PlainTest> {
  var tests = List<PlainTest>()
  for label in reverse Catalog.standard().hierarchy.labels {
    name = label.name
    members = background.count(gene => gene.functions.has(name))
    if members < 5 or members > 400 { continue }
    hit_loci = Set.of(selected.filter(it => it.functions.has(name)).map(it => it.gene.locus))
    hits = hit_loci.size
    expected = F64(members * selected.size) / F64(background.size)
    p = chance_of_at_least(hits, members, selected.size, background.size)
    tests.push(PlainTest { name, hits, hit_loci, members, expected, p })
  }

  tests.sort_with((a, b) => a.p < b.p or (a.p == b.p and a.members < b.members))
  for at in 0..tests.size {
    for later in at..tests.size {
      tests[at].q = min(tests[at].q, tests[later].p * F64(tests.size) / F64(later + 1))
    }
  }

  tests
}

// Draws the genes one at a time, keeping the chance of each number of hits so far.
fn chance_of_at_least(hits: Int, members: Int, draws: Int, genes: Int) -> F64 {
  var chances = List.filled(draws + 1, 0.0)
  chances[0] = 1.0
  for drawn in 0..draws {
    for so_far in reverse 0..=min(drawn, members) {
      next_is_hit = chances[so_far] * F64(members - so_far) / F64(genes - drawn)
      chances[so_far + 1] += next_is_hit
      chances[so_far] -= next_is_hit
    }
  }

  chances[hits..].sum()
}

// The best function that's left becomes a lead, and takes with it all the others that are alike.
pub fn plain_leads(tests: [PlainTest], percent: Int) -> List<PlainLead> {
  var left = tests.filter(it => it.q < 0.05), leads = List<PlainLead>()
  while not left.is_empty() {
    best = left.remove(0)
    folded = left.filter(it => shares(best, it, percent)).map(it => it.name)
    left.retain(it => not folded.has(it.name))
    leads.push(PlainLead { name: best.name, folded })
  }

  leads
}

pub fn plain_outcome(name: Str, leads: [PlainLead]) -> Text {
  for lead in leads {
    if lead.name == name { return "lead" }
    if lead.folded.has(name) { return "folded under {lead.name}" }
  }

  "not significant"
}

pub fn shares(a: PlainTest, b: PlainTest, percent: Int) -> Bool {
  (both, either) = (a.hit_loci.intersection(b.hit_loci), a.hit_loci.union(b.hit_loci))
  100 * both.size >= percent * either.size
}

// Whether a probability that's shown with two digits is this one.
pub fn is_shown_as(chance: F64, text: Str) -> Bool {
  shown = text.to_float() else return false
  last_digit = F64(10.0).pow((shown * 1.001).log10().floor() - 1.0)
  (shown - chance).abs() <= 0.501 * last_digit
}

// A q that two digits would give as 0.050 is shown with four places, rounded down.
pub fn is_q_shown_as(q: F64, text: Str) -> Bool {
  if q.to_fixed(3) != "0.050" { return is_shown_as(q, text) }
  text == ((q * 10_000.0).floor() / 10_000.0).to_fixed(4)
}
