// The chromosome strip counts genes in stretches of one megabase, or more in a long genome.
import ../rules/gene { Gene }
import ../rules/genome { Chromosome }

// With more than this, a bar would be too thin to see or to point at.
const most_stretches = 250

// `number` is its position along the chromosome. It runs from `start` to `end`, in megabases.
pub data Stretch {
  chromosome: Size,
  number: Size,
  start: Size,
  end: Size,
  active: Size = 0,
  selected: List<Size> = [],
}

// Returns the least of 1, 2, 5, 10, 20 and so on that doesn't make too many stretches.
pub fn megabases_per_stretch(chromosomes: [Chromosome]) -> Size {
  require chromosomes.size <= most_stretches

  var decade = 1
  loop {
    for size in [decade, 2 * decade, 5 * decade] {
      if chromosomes.sum(it => whole_megabases(it).ceil_div(size)) <= most_stretches { return size }
    }

    decade *= 10
  }
}

fn whole_megabases(chromosome: Chromosome) -> Size { max(1, chromosome.length.ceil_div(1000)) }

// Returns each chromosome's stretches, in order. A gene with no place is in none of them.
pub fn stretches_of(
  chromosomes: [Chromosome],
  genes: [Gene],
  selected: [Size],
) -> List<List<Stretch>> {
  size = megabases_per_stretch(chromosomes)
  var strip = List.filled_by(chromosomes.size, chromosome => {
    length = whole_megabases(chromosomes[chromosome])
    List.filled_by(length.ceil_div(size), number => {
      Stretch { chromosome, number, start: number * size, end: min((number + 1) * size, length) }
    })
  })

  is_selected = Set.of(selected)
  for id, gene in genes {
    place = gene.place else continue
    edit stretches = strip[place.chromosome]

    // A gene at the very end of a chromosome is in its last stretch.
    edit stretch = stretches[min(place.kilobase / 1000 / size, stretches.size - 1)]
    stretch.active += 1
    if is_selected.has(id) { stretch.selected.push(id) }
  }

  strip
}
