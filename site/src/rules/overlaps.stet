// Counts how many genes a set shares with each of many others. Going through the others one by one
// takes seconds once there are thousands, so they're looked up by gene.

pub type Overlaps {
  pub readonly sets: List<Set<Size>>,

  // For each gene, these are the positions of the sets that have it.
  holders: Map<Size, List<Size>>,
}
  claim every id: Size {
    every at: Size {
      times_listed(@holders, id, at) == Int(at < @sets.size and @sets[at].has(id))
    }
  }

spec fn times_listed(holders: Map<Size, List<Size>>, id: Size, at: Size) -> Int {
  if holders.get(id) is some(listed) { listed.count(it => it == at) } else { 0 }
}

pub fn Overlaps.new() -> Overlaps { Overlaps { sets: [], holders: Map() } }

pub fn Overlaps.add(edit self, genes: Set<Size>) {
  claim identical(@sets, old @sets + [genes])

  for id in genes {
    invariant every gene: Size {
      every at: Size {
        times_listed(@holders, gene, at)
          == times_listed(old @holders, gene, at)
            + Int(at == @sets.size and genes.has(gene) and not _rest.has(gene))
      }
    }

    @holders.get_or_insert(id, []).push(@sets.size)
  }

  @sets.push(genes)
}

// Returns how many of these genes each set has.
pub fn Overlaps.shared_with(self, genes: Set<Size>) -> List<Int> {
  claim result.size == @sets.size
  claim every at, set in @sets { result[at] == genes.count(id => set.has(id)) }

  var shared = List.filled(@sets.size, 0)
  ids = genes.keys()
  for done, id in ids {
    invariant every at, set in @sets { shared[at] == ids[..done].count(it => set.has(it)) }

    spec before = shared
    holders = @holders.get(id) else continue
    for counted, holder in holders {
      invariant every at, count in shared {
        count == before[at] + holders[..counted].count(it => it == at)
      }

      shared[holder] += 1
    }
  }

  shared
}
