import ./enrichment { rank_functions }
import ./fixtures
import ./hypergeometric { Draw }

fn outline(leads: [Lead]) -> List<(Int, List<Int>)> {
  leads.map(lead => (lead.finding.function, lead.folded.map(other => other.function)))
}

fn finding_of(function: Size, genes: [Size], q: u32 = 5_000_000) -> Finding {
  draw = Draw { background: 100, members: 10, selected: 10 }
  Finding { function, draw, hits: Set.of(genes), p: q, q }
}

test "labels fold at the threshold, and not above it" {
  // Stress has the same six genes as drought, and proline and salt have five of them.
  findings = rank_functions(fixtures.small_study(), Set.of([0, 1, 2, 3, 4, 5]))
  expect outline(leads_of(findings, 83)) == [(1, [3, 0, 2])]
  expect outline(leads_of(findings, 84)) == [(1, [0]), (3, [2])]
}

test "a chain of alike labels doesn't join its two ends" {
  chain = [finding_of(0, [1, 2, 3, 4]), finding_of(1, [2, 3, 4, 5]), finding_of(2, [3, 4, 5, 6])]
  expect outline(leads_of(chain, 60)) == [(0, [1]), (2, [])]
}

test "a label that's alike to two leads goes under the better, even if the other is more alike" {
  (best, next) = (finding_of(0, [1, 2, 3, 4]), finding_of(1, [3, 4, 5, 6]))
  between = finding_of(2, [2, 3, 4, 5, 6])
  expect outline(leads_of([best, next, between], 50)) == [(0, [2]), (1, [])]
  expect outline(leads_of([best, next, between], 51)) == [(0, []), (1, [2])]
}

test "a small label isn't folded into a large one that merely contains it" {
  nested = [finding_of(0, [1, 2, 3, 4, 5, 6, 7, 8]), finding_of(1, [1, 2, 3])]
  expect outline(leads_of(nested, 50)) == [(0, []), (1, [])]
}

test "a label that isn't significant is neither a lead nor folded" {
  twins = [finding_of(0, [1, 2]), finding_of(1, [1, 2], q: 1_301_029)]
  expect outline(leads_of(twins, 50)) == [(0, [])]
  expect leads_of([], 50).is_empty()
}
