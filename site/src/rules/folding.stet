// Folds together the findings that describe nearly the same selected genes. It's done after the
// correction, and only arranges the findings, so it can't change a q.
import ./enrichment { Finding }
import ./hierarchy { Hierarchy }

pub type Percent = Int where 1 <= it <= 100

// A lead is a finding that's shown, with those that are folded under it.
pub data Lead { finding: Finding, folded: List<Finding> }

// Whether the genes that two findings share are at least `percent` of those that either has.
pub fn are_alike(a: Finding, b: Finding, percent: Percent) -> Bool {
  shared = a.hits.count(id => b.hits.has(id))
  100 * shared >= percent * (a.hits.size + b.hits.size - shared)
}

// Takes findings in their ranked order, and returns the leads among the significant ones.
pub fn leads_of(findings: [Finding], percent: Percent) -> List<Lead> {
  // Nothing significant is lost, and nothing else is offered as a lead.
  claim every finding in findings {
    not finding.is_significant()
      or any lead in result { identical(lead.finding, finding) or lead.folded.has(finding) }
  }

  claim every lead in result { findings.has(lead.finding) and lead.finding.is_significant() }
  claim every lead in result {
    every other in lead.folded {
      findings.has(other) and are_alike(lead.finding, other, percent)
    }
  }

  claim every later in 0..result.size {
    every earlier in 0..later {
      not are_alike(result[earlier].finding, result[later].finding, percent)
    }
  }

  var leads = List<Lead>()
  for finding in findings {
    if not finding.is_significant() { continue }

    // Only a lead is compared, so a chain of small differences can't join unrelated labels.
    match leads.find_where(lead => are_alike(lead.finding, finding, percent)) {
      some(at) => leads[at].folded.push(finding)
      none => leads.push(Lead { finding, folded: [] })
    }
  }

  leads
}

// Says in words what became of a finding, given the leads that were made from its list.
pub fn outcome_of(finding: Finding, leads: [Lead], hierarchy: Hierarchy) -> Text {
  if not finding.is_significant() { return "not significant" }
  if leads.any(lead => lead.finding.function == finding.function) { return "lead" }
  lead = leads.first_where(it => it.folded.any(other => other.function == finding.function))
    else panic("a significant finding is missing from the leads")
  "folded under {hierarchy.name(lead.finding.function)}"
}
