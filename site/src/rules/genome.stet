// Chromosomes, and places on them. Positions and lengths are in kilobases.

pub data Chromosome { name: Text, length: Size, centromere: Size? = none }

// A researcher's names may be "2A" or "Chr2".
pub fn Chromosome.title(self) -> Text {
  if @name.lower_ascii().starts_with("chr") { @name } else { "chr {@name}" }
}

expect ["2A", "Chr2"].map(name => Chromosome { name, length: 1 }.title()) == ["chr 2A", "Chr2"]

// `chromosome` is a position in the study's list.
pub data Place { chromosome: Size, kilobase: Size }

pub const invented_chromosomes: List<Chromosome> = [
  Chromosome { name: "1", length: 30_000, centromere: 15_000 },
  Chromosome { name: "2", length: 20_000, centromere: 4000 },
  Chromosome { name: "3", length: 24_000, centromere: 13_500 },
  Chromosome { name: "4", length: 18_000, centromere: 4500 },
  Chromosome { name: "5", length: 27_000, centromere: 12_000 },
]
