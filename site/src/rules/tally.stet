// Counts a function's genes in a selection. Any function has a tally, whether or not it's tested.
import ./hypergeometric { Draw }
import ./study { Study }

// `hits` are the selected genes that belong under the function.
pub data Tally { function: Size, draw: Draw, hits: Set<Size> }

pub fn tally_of(study: Study, selected: Set<Size>, function: Size) -> Tally {
  require function < study.members.size and selected.size <= study.background.size
  claim result.function == function
  claim every id in result.hits { id < study.background.size }
  claim every id, gene in study.background {
    result.hits.has(id) == (selected.has(id) and study.hierarchy.covers(function, gene.labels))
  }

  claim result.draw.background == study.background.size
  claim result.draw.members == study.members[function].size
  claim result.draw.selected == selected.size

  members = study.members[function]
  hits = Set.of(members.filter(id => selected.has(id)))
  draw = Draw { background: study.background.size, members: members.size, selected: selected.size }
  Tally { function, draw, hits }
}
