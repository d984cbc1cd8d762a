// Counts how many genes a set shares with each of many others. Going through the others one by one
// takes seconds once there are thousands, so they're looked up by gene.

pub type Overlaps {
  pub readonly sets: List<Set<Size>>,

  // For each gene, these are the positions of the sets that have it.
  holders: Map<Size, List<Size>>,
}
  claim every id: Size {
    every at: Size {
      times_listed(@holders, id, at) == Int(at < @sets.size and @sets[at].has(id))
    }
  }

spec fn times_listed(holders: Map<Size, List<Size>>, id: Size, at: Size) -> Int {
  if holders.get(id) is some(listed) { listed.count(it => it == at) } else { 0 }
}

pub fn Overlaps.new() -> Overlaps { Overlaps { sets: [], holders: Map() } }

pub fn Overlaps.add(edit self, genes: Set<Size>) {
  claim identical(@sets, old @sets + [genes])

  for id in genes { @holders.get_or_insert(id, []).push(@sets.size) }
  @sets.push(genes)
}

// Returns how many of these genes each set has.
pub fn Overlaps.shared_with(self, genes: Set<Size>) -> List<Int> {
  claim result.size == @sets.size
  claim every at, set in @sets { result[at] == genes.count(id => set.has(id)) }

  var shared = List.filled(@sets.size, 0)
  for id in genes {
    for at in @holders.get(id) else continue { shared[at] += 1 }
  }

  shared
}
