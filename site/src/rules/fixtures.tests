// A study that's small enough to work out by hand.
import ../invented/design { invented_chromosomes, invented_sampling }
import ./gene { Gene, Reads }
import ./hierarchy { Hierarchy, Label }
import ./study { Study }

const rising: Reads = [99, 99, 99, 199, 399, 799, 799, 399, 199, 99, 99, 99]
const flat: Reads = [99, 99, 99, 99, 99, 99, 99, 99, 99, 99, 99, 99]

// This has the same shape as `rising`, but too few reads to trust.
const faint: Reads = [0, 0, 0, 1, 3, 7, 7, 3, 1, 0, 0, 0]

pub const stress: Size = 0
pub const drought: Size = 1
pub const salt: Size = 2
pub const proline: Size = 3
pub const growth: Size = 4
pub const pollen: Size = 5

pub fn small_hierarchy() -> Hierarchy {
  Hierarchy.of([
    Label { name: "stress" },
    Label { name: "drought", parents: [stress] },
    Label { name: "salt", parents: [stress] },
    Label { name: "proline", parents: [drought, salt] },
    Label { name: "growth" },
    Label { name: "pollen" },
  ]) else panic("the parents come first")
}

fn several(count: Size, reads: Reads, labels: List<Size>) -> List<Gene> {
  List.filled(count, Gene { locus: "gene", reads, labels })
}

// It has 20 active genes, of which the first 6 rise in the drought, and 10 silent ones.
pub fn small_study() -> Study {
  genes = [
    several(3, faint, [proline]),
    several(4, rising, [proline, drought, stress]),
    several(1, rising, [proline]),
    several(1, rising, [drought]),
    several(2, flat, [salt]),
    several(7, flat, [growth]),
    several(1, flat, [pollen]),
    several(4, flat, []),
    several(7, faint, [pollen]),
  ]

  study_of(genes.flatten())
}

pub fn study_of(genes: [Gene]) -> Study {
  Study(small_hierarchy(), invented_sampling, invented_chromosomes, genes)
}
