import ./small_files { gene_heading, small_functions, small_genes }

fn open(genes: Str, corrects_depth: Bool = true, functions: Str = small_functions) -> Study {
  genes_file = TextFile { name: "leaves.csv", text: genes }
  study_from(genes_file, TextFile { name: "go.csv", text: functions }, corrects_depth)
}

// These are the levels of G1, G7 and G22.
fn three_curves(study: Study) -> List<List<Int>> {
  [0, 6, 20].map(id => study.background[id].true_levels(study.sampling))
}

test "the small files' depths take out the difference between replicates" {
  study = open(small_genes())
  expect study.gene_count() == 22 and study.silent.map(gene => gene.locus) == ["G21"]
  expect study.sampling.samples.map(sample => sample.depth.to_fixed(2))
    == ["0.76", "1.52", "0.76", "1.52", "0.76"]
  expect three_curves(study) == [[0, 299, 0], [0, 0, 0], [0, -345, -345]]
}

test "uncorrected, every depth is 1" {
  study = open(small_genes(), corrects_depth: false)
  expect study.sampling.samples.all(sample => sample.depth == 1.0)
  expect three_curves(study) == [[0, 305, -58], [0, 0, -58], [0, -346, -346]]
}

const three_times = "{gene_heading},a,b,c\n"

test "a silent gene counts toward depth, and depth can't make a gene active or silent" {
  study = open("{three_times}G1,,,,,1,8,1\nG2,,,,,10,10,0\nG3,,,,,9,0,9")
  expect study.sampling.samples.map(it => it.depth.to_fixed(2)) == ["0.50", "4.00", "0.50"]
  expect study.background.map(gene => gene.locus) == ["G2"]
}

test "files are refused if no gene is active" {
  reason = "No gene in leaves.csv is active. That takes at least 10 reads in 2 samples or more."
  expect open(three_times + each("", "G1,,,,,9,9,500")) fails Refusal { reason }
}

test "files with no gene in every sample open only uncorrected" {
  genes = "{three_times}G1,,,,,10,10,0"
  reason = "Depth can't be worked out, since no gene in leaves.csv has reads in every sample. "
    + "Untick the correction to open it as it is."
  expect open(genes) fails Refusal { reason }
  expect open(genes, corrects_depth: false).background.size == 1
}

test "if both files have a fault, the functions file's is given" {
  reason = "In the functions file, go.csv, line 8: The parent “x” isn't listed as a function."
  expect open("nonsense", functions: "{small_functions}a,x") fails Refusal { reason }
}

type FewReads = u32 where it <= 40
type Rows = List<(FewReads, FewReads, FewReads, FewReads)> where 1 <= it.size <= 8

// This is rule 25 again, as plainly as it can be written, for samples at times a, b, a and c.
fn plain_levels(genes: [List<F64>], reads: [F64]) -> List<F64> {
  corrected = List.filled_by(4, sample => {
    var ratios = genes
      .filter(it => it.all(count => count > 0.0))
      .map(it => it[sample] / (it[0] * it[1] * it[2] * it[3]).pow(0.25))
    ratios.sort_with((a, b) => a < b)
    reads[sample] / ((ratios[(ratios.size - 1) / 2] + ratios[ratios.size / 2]) / 2.0)
  })

  means = [(corrected[0] + corrected[2]) / 2.0, corrected[1], corrected[3]]
  means.map(mean => (mean + 1.0).log2() - (means[0] + 1.0).log2())
}

test "each row becomes one gene, with the plain model's levels" (drawn: Rows) {
  rows: List<List<u32>> = drawn.map(it => [it.0, it.1, it.2, it.3].list()) + [[20, 30, 7, 90]]
  lines = List.filled_by(rows.size, at => "{at},,,,,{rows[at].map(it => "{it}").join(",")}\n")
  study = open("{gene_heading},a,b,a,c\n" + lines.join(""))
  expect (study.background + study.silent).sorted_by(it => it.locus).map(it => it.reads) == rows
  genes = rows.map(row => row.map(count => F64(count)))
  for gene in study.background {
    plain = plain_levels(genes, gene.reads.map(count => F64(count)))
    for time, level in gene.true_levels(study.sampling) {
      expect (F64(level) / 100.0).is_near(plain[time], 0.00500001)
    }
  }
}

test "files that are damaged anywhere either open or are refused" (at: u16, cut: u8, put: u8) {
  scrap = ["", ",", "\t", "\"", "\n", "\r", ";", "0", "-", "é", "stress"][put % 11]
  var texts = [small_genes(), Text(small_functions)]
  edit text = texts[each(0, 1)]
  start = Int(at) % text.size
  text = text[..start] + scrap + text[min(text.size, start + cut % 8)..]
  study = open(texts[0], functions: texts[1]) catch refusal {
    expect refusal.reason.contains(", line ")
    return
  }

  expect study.gene_count() == texts[0].lines().count(line => line.contains(",")) - 1
}
