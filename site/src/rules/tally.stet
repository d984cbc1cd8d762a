// Counts a function's genes in a selection. Any function has a tally, whether or not it's tested.
import ./hypergeometric { Draw }
import ./ids { list_is_counted_by_id, set_is_counted_by_id }
import ./study { Study, each_gene_counts_once }

// `hits` are the selected genes that belong under the function.
pub data Tally { function: Size, draw: Draw, hits: Set<Size> }

pub fn tally_of(study: Study, selected: Set<Size>, function: Size) -> Tally {
  require function < study.members.size and study.has_genes(selected)
  claim result.function == function
  claim every id in result.hits { id < study.background.size }
  claim every id, gene in study.background {
    result.hits.has(id) == (selected.has(id) and study.hierarchy.covers(function, gene.labels))
  }

  claim result.draw.background == study.background.size
  claim result.draw.members == study.members[function].size
  claim result.draw.selected == selected.size

  // Nothing but the background's genes counts toward the selection's size.
  claim result.draw.selected == range_list(0, study.background.size).count(id => selected.has(id))

  // The counts could really happen. The test would call more hits than this impossibly rare.
  claim result.draw.fewest_hits() <= result.hits.size <= result.draw.most_hits()

  members = study.members[function]
  hits = Set.of(members.filter(id => selected.has(id)))
  proof set_is_counted_by_id(selected, study.background.size)
  proof each_gene_counts_once(study, function)
  proof overlap_is_possible(members, selected, hits, study.background.size)
  draw = Draw { background: study.background.size, members: members.size, selected: selected.size }
  Tally { function, draw, hits }
}

// Returns the genes that belong under a function and aren't selected, once each.
pub fn missed_genes(study: Study, selected: Set<Size>, function: Size) -> List<Size> {
  require function < study.members.size
  claim every id in result { id < study.background.size }
  claim every id, gene in study.background {
    result.has(id) == (not selected.has(id) and study.hierarchy.covers(function, gene.labels))
  }

  claim result.all_distinct(id => id)

  study.members[function].filter(id => not selected.has(id))
}

// Two groups share no more than the smaller has, and at least as many as wouldn't fit side by side.
proof fn overlap_is_possible(a: [Size], b: Set<Size>, both: Set<Size>, count: Size) {
  require a.all_distinct(id => id), every id in a { id < count }, every id in b { id < count }
  require every id: Size { both.has(id) == (a.has(id) and b.has(id)) }
  claim a.size + b.size - count <= both.size <= min(a.size, b.size)

  list_is_counted_by_id(a, count)
  set_is_counted_by_id(b, count)
  set_is_counted_by_id(both, count)
}
