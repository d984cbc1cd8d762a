// Chromosomes, and places on them. Positions and lengths are in kilobases.

pub data Chromosome { name: Text, length: Size, centromere: Size? = none }

// A researcher's names may be "2A" or "Chr2".
pub fn Chromosome.title(self) -> Text {
  if @name.lower_ascii().starts_with("chr") { @name } else { "chr {@name}" }
}

expect ["2A", "Chr2"].map(name => Chromosome { name, length: 1 }.title()) == ["chr 2A", "Chr2"]

// `chromosome` is a position in the study's list.
pub data Place { chromosome: Size, kilobase: Size }

pub fn megabases(kilobases: Size) -> F64 { F64(kilobases) / 1000.0 }
