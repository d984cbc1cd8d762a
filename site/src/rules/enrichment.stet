// Tests every function against a selection, and ranks them.
import ./chance { Rarity, five_percent }
import ./correction { corrected }
import ./hypergeometric { Draw }
import ./study { Study }
import ./tally { Tally, tally_of }

pub data Finding {
  key function: Size,
  draw: Draw,

  // These are the selected genes that belong under the function.
  hits: Set<Size>,
  p: Rarity,
  q: Rarity = 0,
}

pub fn Finding.is_significant(self) -> Bool {
  // -log10(0.05) is 1.301029995…
  claim result == (@q > 1_301_029)

  @q >= five_percent
}

// The smaller p is better. A tie goes to the function with fewer genes, and then to the later one.
pub spec fn outranks(a: Finding, b: Finding) -> Bool {
  if a.p != b.p { return a.p > b.p }
  if a.draw.members != b.draw.members { return a.draw.members < b.draw.members }
  a.function > b.function
}

pub spec fn is_ranked(findings: [Finding]) -> Bool {
  every later in 0..findings.size {
    every earlier in 0..later { outranks(findings[earlier], findings[later]) }
  }
}

// How many times as common the function is in the selection as in the background.
pub fn Finding.enrichment(self) -> F64 {
  if @hits.size == 0 { 0.0 } else { F64(@hits.size) / @draw.expected_hits() }
}

// Whether a finding has the right counts, and a p that comes from them.
spec fn is_counted_right(finding: Finding, study: Study, selected: Set<Size>) -> Bool {
  members = study.members.get(finding.function) else return false
  has_right_hits = every id: Size {
    finding.hits.has(id) == (selected.has(id) and members.has(id))
  }

  has_right_hits
    and finding.draw.fewest_hits() <= finding.hits.size <= finding.draw.most_hits()
    and finding.draw.background == study.background.size
    and finding.draw.members == members.size
    and finding.draw.selected == selected.size
    and finding.p == finding.draw.rarity_of_at_least(finding.hits.size)
}

// Returns a finding for each tested function, rarest first, even for those with no hits.
pub fn rank_functions(study: Study, selected: Set<Size>) -> List<Finding> {
  require study.has_genes(selected)
  claim is_permutation(result.map(finding => finding.function), study.tested_functions())
  claim every finding in result { is_counted_right(finding, study, selected) }
  claim every later in 0..result.size {
    every earlier in 0..later { result[earlier].p >= result[later].p }
  }

  claim result.map(finding => finding.q) == corrected(result.map(finding => finding.p))

  // The correction is over exactly as many tests as there are functions of a size to be tested.
  claim result.all_distinct(finding => finding.function)
  claim result.size == study.members.count(genes => 5 <= genes.size <= 400)

  claim is_ranked(result)
  claim every finding in result { finding.q <= finding.p }

  var findings = study.tested_functions().map(function => test_function(study, selected, function))

  prove findings.map(finding => finding.function) == study.tested_functions()
  spec unsorted = findings

  // Among labels that tie, the narrowest says the most, and a child comes after its parents.
  findings.sort_by(finding => (-finding.p, finding.draw.members, -finding.function))
  qs = corrected(findings.map(finding => finding.p))
  ranked = List.filled_by(findings.size, rank => Finding { ..findings[rank], q: qs[rank] })
  proof permutation_map(findings, unsorted, finding => finding.function)
  prove identical(ranked.map(it => it.function), findings.map(it => it.function))
  prove identical(ranked.map(it => it.p), findings.map(it => it.p))
  ranked
}

// The researcher is never sent after a function that has none of her genes, or that every gene has.
// Nor does anything stand out when every gene is selected.
pub proof fn nothing_is_significant_without_evidence(study: Study, selected: Set<Size>) {
  require study.has_genes(selected)
  claim every finding in rank_functions(study, selected) {
    if finding.is_significant() {
      finding.hits.size > 0
        and selected.size < study.background.size
        and finding.draw.members < study.background.size
    }
  }
}

fn test_function(study: Study, selected: Set<Size>, function: Size) -> Finding {
  require function < study.members.size and study.has_genes(selected)
  claim result.function == function and is_counted_right(result, study, selected)

  Tally { draw, hits, .. } = tally_of(study, selected, function)
  Finding { function, draw, hits, p: draw.rarity_of_at_least(hits.size) }
}
