// The plant's five chromosomes. Positions and lengths are in kilobases.

pub data Chromosome { length: Size, centromere: Size }

pub const chromosomes: List<Chromosome> = [
  Chromosome { length: 30_000, centromere: 15_000 },
  Chromosome { length: 20_000, centromere: 4000 },
  Chromosome { length: 24_000, centromere: 13_500 },
  Chromosome { length: 18_000, centromere: 4500 },
  Chromosome { length: 27_000, centromere: 12_000 },
]
