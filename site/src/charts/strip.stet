// The chromosome strip counts genes in stretches of one megabase.
import ../rules/gene { Gene }
import ../rules/genome { chromosomes }

const kilobases_per_stretch = 1000

pub data Stretch { chromosome: Size, megabase: Size, active: Size = 0, selected: List<Size> = [] }

// Returns each chromosome's stretches, in order.
pub fn stretches_of(genes: [Gene], selected: [Size]) -> List<List<Stretch>> {
  var strip = List.filled_by(chromosomes.size, chromosome => {
    count = chromosomes[chromosome].length.ceil_div(kilobases_per_stretch)
    List.filled_by(count, megabase => Stretch { chromosome, megabase })
  })

  for gene in genes {
    strip[gene.chromosome][gene.kilobase / kilobases_per_stretch].active += 1
  }

  for id in selected {
    strip[genes[id].chromosome][genes[id].kilobase / kilobases_per_stretch].selected.push(id)
  }

  strip
}

pub fn megabases(kilobases: Size) -> F64 { F64(kilobases) / 1000.0 }

test "genes on each side of a boundary go in different stretches" {
  places = [(0, 999), (0, 1000), (0, 1999), (4, 26_999)]
  genes = places.map(((chromosome, kilobase)) => {
    Gene { code: "gene", chromosome, kilobase, reads: List.filled(12, u32(50)) }
  })

  expect stretches_of(genes, [1, 3]).flatten().filter(stretch => stretch.active > 0) == [
    Stretch { chromosome: 0, megabase: 0, active: 1 },
    Stretch { chromosome: 0, megabase: 1, active: 2, selected: [1] },
    Stretch { chromosome: 4, megabase: 26, active: 1, selected: [3] },
  ]
}
