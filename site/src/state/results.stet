// What the test finds in the selection, and the function that's being followed.
import ../rules/enrichment { rank_functions }
import ../rules/folding { Likeness, leads_of, usual_likeness }
import ../rules/tally { Tally, missed_genes, tally_of }
import ./selection
import ./showing

pub var likeness: Likeness = usual_likeness

// This is the function that she picked, if any. It stays chosen as the boxes change, so that they
// can be fitted to it.
pub var chosen: Size? = none

pub var shows_missed = false

live selected = Set.of(selection.genes)

pub live findings = rank_functions(showing.study, @selected)
pub live leads = leads_of(@findings, @likeness)

// This is the function that the charts and the cards are about: the chosen one, or else the best
// lead.
pub live followed: Size? = @chosen else @leads.first()?.finding.function

// This is counted from the study, since a function that isn't tested has no finding.
pub live tally: Tally? = @followed.map(function => tally_of(showing.study, @selected, function))

// These are the selected genes that belong under the followed function.
pub live hits: Set<Size> = @tally?.hits else Set()

// These belong under it too, but aren't selected. There are none unless they've been asked for.
pub live missed: List<Size> = match @followed {
  some(function) if @shows_missed => missed_genes(showing.study, @selected, function)
  else => []
}

// With a list, a gene may pass through every box and still be missed.
pub live what_misses = if selection.list is none {
  "the boxes miss"
} else {
  "the selection misses"
}

pub fn show_missed(is_shown: Bool) { @shows_missed = is_shown }
pub fn choose(function: Size?) { @chosen = function }
pub fn set_likeness(percent: Likeness) { @likeness = percent }

pub fn name_of(function: Size) -> Text { showing.study.hierarchy.name(function) }
