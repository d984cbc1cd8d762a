// Folds together the findings that describe nearly the same selected genes. It's done after the
// correction, and only arranges the findings, so it can't change a q.
import ./enrichment { Finding, is_ranked, outranks, rank_functions }
import ./hierarchy { Hierarchy }
import ./overlaps { Overlaps }
import ./study { Study }

pub type Percent = Int where 1 <= it <= 100

// These are the percentages that the slider offers.
pub const least_likeness = 40
pub const likeness_step = 5
pub type Likeness = Int where least_likeness <= it <= 100 and it % likeness_step == 0

pub const usual_likeness: Likeness = 70

// A lead is a finding that's shown, with those that are folded under it.
pub data Lead { finding: Finding, folded: List<Finding> }

// Whether the genes that two findings share are at least `percent` of those that either has.
// The claims are written with this, and `first_alike` is the quick way to the same answer.
pub fn are_alike(a: Finding, b: Finding, percent: Percent) -> Bool {
  claim result == (100 * a.hits.intersection(b.hits).size >= percent * a.hits.union(b.hits).size)

  is_enough(b.hits.count(id => a.hits.has(id)), a.hits, b.hits, percent)
}

fn is_enough(shared: Int, a: Set<Size>, b: Set<Size>, percent: Percent) -> Bool {
  100 * shared >= percent * (a.size + b.size - shared)
}

// Returns the position of the first lead that's alike, without comparing the finding with each.
fn first_alike(leads: [Lead], overlaps: Overlaps, finding: Finding, percent: Percent) -> Int? {
  proved require identical(overlaps.sets, leads.map(lead => lead.finding.hits))
  claim every at in 0..(result else leads.size) {
    not are_alike(leads[at].finding, finding, percent)
  }

  claim if result is some(at) {
    0 <= at < leads.size and are_alike(leads[at].finding, finding, percent)
  }

  for at, shared in overlaps.shared_with(finding.hits) {
    if is_enough(shared, overlaps.sets[at], finding.hits, percent) { return at }
  }

  none
}

// How many rows a function has, whether as a lead or folded under one.
pub spec fn times_shown(leads: [Lead], function: Size) -> Int {
  leads.sum(
    lead => Int(lead.finding.function == function)
      + lead.folded.count(it => it.function == function)
  )
}

spec fn times_significant(findings: [Finding], function: Size) -> Int {
  findings.count(it => it.function == function and it.is_significant())
}

// Takes findings in their ranked order, and returns the leads among the significant ones.
pub fn leads_of(findings: [Finding], percent: Percent) -> List<Lead> {
  // Nothing significant is lost, and nothing else is offered as a lead.
  claim every finding in findings {
    not finding.is_significant()
      or any lead in result { identical(lead.finding, finding) or lead.folded.has(finding) }
  }

  claim every lead in result { findings.has(lead.finding) and lead.finding.is_significant() }
  claim every lead in result {
    every other in lead.folded {
      findings.has(other) and other.is_significant() and are_alike(lead.finding, other, percent)
    }
  }

  claim every later in 0..result.size {
    every earlier in 0..later {
      not are_alike(result[earlier].finding, result[later].finding, percent)
    }
  }

  // Each significant finding gets one row, and no other gets any.
  claim every function: Size {
    times_shown(result, function) == times_significant(findings, function)
  }

  // A label goes under the best lead that it's alike to.
  claim every at, lead in result {
    every other in lead.folded {
      every better in 0..at { not are_alike(result[better].finding, other, percent) }
    }
  }

  // The leads are in ranked order, and each is ahead of its folded labels, which are too.
  claim if is_ranked(findings) { is_ranked(result.map(lead => lead.finding)) }
  claim if is_ranked(findings) {
    every lead in result {
      is_ranked(lead.folded) and every other in lead.folded { outranks(lead.finding, other) }
    }
  }

  var leads = List<Lead>(), overlaps = Overlaps()
  for done, finding in findings {
    invariant identical(overlaps.sets, leads.map(lead => lead.finding.hits))
    invariant every function: Size {
      times_shown(leads, function) == times_significant(findings[..done], function)
    }

    invariant if is_ranked(findings) {
      every lead in leads {
        every next in done..findings.size {
          outranks(lead.finding, findings[next])
            and every other in lead.folded { outranks(other, findings[next]) }
        }
      }
    }

    invariant if is_ranked(findings) {
      every later in 0..leads.size {
        every earlier in 0..later { outranks(leads[earlier].finding, leads[later].finding) }
      }
    }

    invariant if is_ranked(findings) {
      every lead in leads {
        is_ranked(lead.folded) and every other in lead.folded { outranks(lead.finding, other) }
      }
    }

    if not finding.is_significant() { continue }

    // Only a lead is compared, so a chain of small differences can't join unrelated labels.
    match first_alike(leads, overlaps, finding, percent) {
      some(at) => leads[at].folded.push(finding)
      none => {
        leads.push(Lead { finding, folded: [] })
        overlaps.add(finding.hits)
      }
    }
  }

  leads
}

// However the slider is set, no function is shown twice, which would look like more evidence.
pub proof fn no_function_is_shown_twice(study: Study, selected: Set<Size>, percent: Percent) {
  require study.has_genes(selected)
  claim every function: Size {
    times_shown(leads_of(rank_functions(study, selected), percent), function) <= 1
  }

  significant_at_most_once(rank_functions(study, selected))
}

proof fn significant_at_most_once(findings: [Finding]) {
  require findings.all_distinct(finding => finding.function)
  claim every function: Size { times_significant(findings, function) <= 1 }

  if findings.size > 0 { significant_at_most_once(findings[..findings.size - 1]) }
}

// Says in words what became of a finding, given the leads that were made from its list.
pub fn outcome_of(finding: Finding, leads: [Lead], hierarchy: Hierarchy) -> Text {
  if not finding.is_significant() { return "not significant" }
  if leads.any(lead => lead.finding.function == finding.function) { return "lead" }
  lead = leads.first_where(it => it.folded.any(other => other.function == finding.function))
    else panic("a significant finding is missing from the leads")
  "folded under {hierarchy.name(lead.finding.function)}"
}
