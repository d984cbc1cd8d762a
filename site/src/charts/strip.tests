import ../invented/design { invented_chromosomes }
import ../rules/genome { Place }

fn genes_at(places: [(Size, Size)]) -> List<Gene> {
  places.map(((chromosome, kilobase)) => {
    Gene { locus: "gene", place: Place { chromosome, kilobase }, reads: [] }
  })
}

fn with_genes(strip: [List<Stretch>]) -> List<Stretch> {
  strip.flatten().filter(stretch => stretch.active > 0)
}

test "genes on each side of a boundary go in different stretches" {
  genes = genes_at([(0, 999), (0, 1000), (0, 1999), (4, 26_999)])
  expect with_genes(stretches_of(invented_chromosomes, genes, [1, 3])) == [
    Stretch { chromosome: 0, number: 0, start: 0, end: 1, active: 1 },
    Stretch { chromosome: 0, number: 1, start: 1, end: 2, active: 2, selected: [1] },
    Stretch { chromosome: 4, number: 26, start: 26, end: 27, active: 1, selected: [3] },
  ]
}

test "a long genome has longer stretches, which stop where each chromosome does" {
  chromosomes = [Chromosome { name: "2A", length: 900 }, Chromosome { name: "7B", length: 700_000 }]
  genes = genes_at([(0, 900), (1, 5000), (1, 700_000)]) + [Gene { locus: "unplaced", reads: [] }]
  expect with_genes(stretches_of(chromosomes, genes, [2, 3])) == [
    Stretch { chromosome: 0, number: 0, start: 0, end: 1, active: 1 },
    Stretch { chromosome: 1, number: 1, start: 5, end: 10, active: 1 },
    Stretch { chromosome: 1, number: 139, start: 695, end: 700, active: 1, selected: [2] },
  ]
}

type Lengths = List<Size> where it.size <= 50

test "any chromosomes fit the strip, with a gene at each end" (lengths: Lengths) {
  chromosomes = lengths.map(length => Chromosome { name: "any", length })
  ends = List.filled_by(lengths.size, at => genes_at([(at, 0), (at, lengths[at])])).flatten()
  strip = stretches_of(chromosomes, ends, [])
  expect strip.flatten().size <= 250
  expect strip.map(stretches => stretches.sum(it => it.active)) == List.filled(lengths.size, 2)
}
