import ./functions_file { read_functions }
import ./rows { Fault }
import ./small_files { gene_heading, small_functions, small_genes }

fn read(text: Str) -> GenesFile { read_genes(text, read_functions(small_functions)) }

test "each row is a gene, and a chromosome runs to its last one, even if that's silent" {
  file = read(small_genes())
  expect file.genes.map(gene => gene.locus) == List.filled_by(22, at => "G{at + 1}")
  expect file.genes[0] == Gene {
    locus: "G1",
    place: Place { chromosome: 0, kilobase: 500 },
    reads: [100, 200, 700, 1800, 100],
    labels: [3, 1],
  }

  expect file.genes[21] == Gene { locus: "G22", reads: [10, 10, 0, 0, 0] }
  expect file.chromosomes
    == [Chromosome { name: "2A", length: 900 }, Chromosome { name: "7B", length: 700_000 }]
}

test "replicates needn't be side by side, and the times are in order of first appearance" {
  sampling = read("{gene_heading},wet,dry,wet,+1 d,dry").sampling
  expect sampling.times == ["wet", "dry", "+1 d"]
  expect sampling.samples.map(sample => sample.time) == [0, 1, 0, 2, 1]
}

test "a name is kept, a repeated label counts once, and reads go up to a billion" {
  expect read("{gene_heading},a,b,c\nG1,DHN1,,,growth;;stress; growth;,0,7,1000000000").genes
    == [Gene { locus: "G1", symbol: "DHN1", reads: [0, 7, 1_000_000_000], labels: [4, 0] }]
}

test "the first bad row is refused, with its line and its value" {
  (row, reason) = each(
    ("G2,,,,,1,2", "“G2,,,,,1,2” has 7 cells, but the heading has 8."),
    ("G2,,,,,1,2,3,", "“G2,,,,,1,2,3,” has 9 cells, but the heading has 8."),
    (" ,x,,,,1,2,3", "The locus is blank in “,x,,,,1,2,3”."),
    ("G1,,,,,1,2,3", "The locus “G1” is already on line 2."),
    ("G2,,2A,,,1,2,3", "The chromosome “2A” has no kilobase."),
    ("G2,,,500,,1,2,3", "The kilobase “500” has no chromosome."),
    ("G2,,2A,-5,,1,2,3", "The kilobase “-5” can't be read as a whole number."),
    ("G2,,,,growth;grwoth,1,2,3", "The label “grwoth” isn't listed as a function."),
    (
      `G2,a"b,,,,1,2,3`,
      `“G2,a"b,,,,1,2,3” can't be read, since an unquoted cell contains a quote.`,
    ),
  )
  expect read("{gene_heading},a,b,c\nG1,,,,,1,2,3\n\n{row}\nG3,bad") fails Fault { line: 4, reason }
}

test "reads have to be a whole number from 0 to a billion" {
  cell = each("", "1.5", "-1", "+1", "1e3", "NA", "1000000001", "99999999999999999999")
  reason = "The reads “{cell}” aren't a whole number from 0 to a billion."
  expect read("{gene_heading},a,b,c\nG1,,,,,1,2,{cell}") fails Fault { line: 2, reason }
}

fn columns(count: Size, times: Size) -> Text {
  List.filled_by(count, at => "t{at % times}").join(",")
}

test "there are 3 to 24 times, in up to 72 samples, each with a heading" {
  expect read("{gene_heading},{columns(72, 24)}").sampling.samples.size == 72
  (samples, reason) = each(
    ("a,b,a", "There have to be at least 3 times, but these are only “a,b”."),
    ("a,,c", "Column 7 is headed “”, and should have a time."),
    (columns(25, 25), "Column 30, “t24”, passes the limit of 24 times."),
    (columns(73, 24), "Column 78, “t0”, passes the limit of 72 samples."),
  )
  expect read("{gene_heading},{samples}") fails Fault { line: 1, reason }
}

fn many(genes: Size, chromosomes: Size) -> Text {
  "{gene_heading},a,b,c\n"
    + List.filled_by(genes, at => "G{at + 1},,c{at % chromosomes},1,,1,2,3\n").join("")
}

test "there may be 40,000 genes on 50 chromosomes, and no more of either" {
  file = read(many(40_000, 50))
  expect file.genes.size == 40_000 and file.chromosomes.size == 50
  expect read(many(40_001, 50)) fails Fault {
    line: 40_002,
    reason: "“G40001” passes the limit of 40,000 genes.",
  }

  expect read(many(60, 51)) fails Fault {
    line: 52,
    reason: "“c50” passes the limit of 50 chromosomes.",
  }
}
