// Reads a researcher's genes file, which has a row for each gene and a column for each sample.
import ../rules/gene { Gene }
import ../rules/genome { Chromosome, Place }
import ../rules/hierarchy { Hierarchy }
import ../rules/ids { ids_below }
import ../rules/samples { Sample, Sampling, Times, least_times, most_times }
import ../text/quoting { quoted }
import ./rows { Row, Sheet, read_sheet }

pub const gene_columns: List<Text> = ["locus", "name", "chromosome", "kilobase", "labels"]

pub const most_genes = 40_000
pub const most_samples = 72
pub const most_chromosomes = 50
const most_reads = 1_000_000_000

// Every sample's depth is still 1.
pub data GenesFile { sampling: Sampling, chromosomes: List<Chromosome>, genes: List<Gene> }

// One row past the limit is enough to refuse a file by.
pub fn read_gene_rows(text: Str) -> Sheet {
  read_sheet(text, gene_columns, most_rows: most_genes + 1)
}

// Whether the file was read to its end, and each of its rows is the gene in that position.
pub spec fn is_whole(sheet: Sheet, genes: [Gene]) -> Bool {
  sheet.damage is none
    and sheet.rows.size <= 40_000
    and genes.size == sheet.rows.size
    and every at, gene in genes { sheet.rows[at].cells.first() == gene.locus }
}

pub fn read_genes(text: Str, hierarchy: Hierarchy) -> GenesFile {
  claim if succeeds { is_whole(read_gene_rows(text), result.genes) }
  claim if succeeds { result.genes.all_distinct(gene => gene.locus) }
  claim if succeeds {
    every sample in result.sampling.samples { sample.depth == 1.0 }
  }

  sheet = read_gene_rows(text)
  sampling = sampling_of(sheet.heading)
  functions = Map.of(ids_below(hierarchy.labels.size), id => (hierarchy.labels[id].name, id))
  var genes = List<Gene>(), chromosomes = List<Chromosome>(), lines = Map<Text, Size>()
  for row in sheet.rows {
    row.check_length(sheet.heading)
    (locus, name) = (row.cells[0], row.cells[1])
    if locus.is_empty() {
      fail row.fault("The locus is blank in {quoted(row.cells.join(","))}.")
    }

    if lines.get(locus) is some(earlier) {
      fail row.fault("The locus {quoted(locus)} is already on line {earlier}.")
    }

    if genes.size == most_genes {
      fail row.fault("{quoted(locus)} passes the limit of {most_genes.with_commas()} genes.")
    }

    lines[locus] = row.line
    genes.push(Gene {
      locus,
      symbol: if name.is_empty() { none } else { name },
      place: place_in(row, edit chromosomes),
      labels: labels_in(row, functions),
      reads: row.cells[gene_columns.size..].map(cell => reads_in(row, cell)),
    })
  }

  if sheet.damage is some(damage) { fail damage }
  GenesFile { sampling, chromosomes, genes }
}

fn sampling_of(heading: Row) -> Sampling {
  claim if succeeds {
    every sample in result.samples { sample.depth == 1.0 }
  }

  var times = List<Text>(), samples = List<Sample>()
  for at, name in heading.cells[gene_columns.size..] {
    column = "Column {gene_columns.size + at + 1}"
    if name.is_empty() {
      fail heading.fault("{column} is headed “”, and should have a time.")
    }

    if samples.size == most_samples {
      fail heading.fault("{column}, {quoted(name)}, passes the limit of {most_samples} samples.")
    }

    time = times.find(name) else times.size
    if time == most_times {
      fail heading.fault("{column}, {quoted(name)}, passes the limit of {most_times} times.")
    }

    times.push_unique(name)
    samples.push(Sample { time })
  }

  enough = Times.of(times) else fail heading.fault(
    "There have to be at least {least_times} times, but these are only {quoted(times.join(","))}."
  )
  Sampling { times: enough, samples }
}

// A chromosome is added when it first appears, and is lengthened to reach each of its genes.
fn place_in(row: Row, edit chromosomes: List<Chromosome>) -> Place? {
  (name, number) = (row.cells[2], row.cells[3])
  if name.is_empty() and number.is_empty() { return none }
  if name.is_empty() {
    fail row.fault("The kilobase {quoted(number)} has no chromosome.")
  }

  if number.is_empty() {
    fail row.fault("The chromosome {quoted(name)} has no kilobase.")
  }

  kilobase = whole_number(number)
    else fail row.fault("The kilobase {quoted(number)} can't be read as a whole number.")

  chromosome = chromosomes.find_where(it => it.name == name) else chromosomes.size
  if chromosome == most_chromosomes {
    fail row.fault("{quoted(name)} passes the limit of {most_chromosomes} chromosomes.")
  }

  if chromosome == chromosomes.size { chromosomes.push(Chromosome { name, length: 0 }) }
  chromosomes[chromosome].length = max(chromosomes[chromosome].length, kilobase)
  Place { chromosome, kilobase }
}

fn labels_in(row: Row, functions: Map<Text, Size>) -> List<Size> {
  var labels = Set<Size>()
  for part in row.cells[4].split(';') {
    name = part.trim()
    if name.is_empty() { continue }
    labels.add(
      functions.get(name)
        else fail row.fault("The label {quoted(name)} isn't listed as a function.")
    )
  }

  labels.into_list()
}

fn reads_in(row: Row, cell: Str) -> u32 {
  if whole_number(cell) is some(reads) and reads <= most_reads { return u32(reads) }
  fail row.fault("The reads {quoted(cell)} aren't a whole number from 0 to a billion.")
}

fn whole_number(cell: Str) -> Size? { Size.of(try cell.parse_digits(10)) }
