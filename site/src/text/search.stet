// Finds functions and genes by part of a name.
import ../rules/gene { Gene }
import ../rules/study { Study }

const most_matches = 8

pub type Target = function(Size) | active_gene(Size) | silent_gene
pub data Match { name: Text, target: Target }

// The shortest names come first, so that "DHN1" isn't lost behind DHN10 to DHN19.
pub fn search(study: Study, typed: Str) -> List<Match> {
  wanted = typed.trim().lower_ascii()
  if wanted.is_empty() { return [] }

  var matches = List<Match>()
  for id, label in study.hierarchy.labels {
    if label.name.lower_ascii().contains(wanted) {
      matches.push(Match { name: label.name, target: :function(id) })
    }
  }

  for id, gene in study.background {
    if name_with(wanted, gene) is some(name) {
      matches.push(Match { name, target: :active_gene(id) })
    }
  }

  for gene in study.silent {
    if name_with(wanted, gene) is some(name) { matches.push(Match { name, target: :silent_gene }) }
  }

  matches.sort_by(it => (not it.name.lower_ascii().starts_with(wanted), it.name.size, it.name[..]))
  matches.first_items(most_matches)
}

fn name_with(wanted: Str, gene: Gene) -> Text? {
  if gene.name().lower_ascii().contains(wanted) { return gene.name() }
  if gene.locus.lower_ascii().starts_with(wanted) { gene.locus } else { none }
}
