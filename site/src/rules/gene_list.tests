import ./fixtures { small_study, study_of }

fn entries_of(text: Str) -> List<Text> {
  entries_in(text, study_of([gene("G1;a", "PIP2;1"), gene("G2", "TIP1;1", is_active: false)]))
}

test entries_of {
  "a b\tc,d;e\nf\r\ng\rh"  => ["a", "b", "c", "d", "e", "f", "g", "h"]
  " ,a;; ,\n\nb;"          => ["a", "b"]
  "\u{feff}a\u{a0}b"       => ["a", "b"]
  "PIP1.2 Lhcb-1 a|b"      => ["PIP1.2", "Lhcb-1", "a|b"]
  ""                       => []
  " \n;,"                  => []
  ";;pip2;1;;,g1;A TIP1;1" => ["pip2;1", "g1;A", "TIP1;1"]
  "PIP2;9 PIP2;;1"         => ["PIP2", "9", "PIP2", "1"]
  "PIP2;1;G2"              => ["PIP2", "1", "G2"]
}

fn gene(locus: Str, symbol: Text?, is_active: Bool = true) -> Gene {
  Gene { locus, symbol, reads: List.filled(12, if is_active { u32(99) } else { 0 }) }
}

// The first six are active, and have the ids 0 to 5.
fn awkward_study() -> Study {
  study_of([
    gene("G1", "DHN1"),
    gene("g1", none),
    gene("G2", "dhn1"),
    gene("G3", "G2"),
    gene("G4", "Ψ-Étude"),
    gene("G5", "TWIN"),
    gene("G6", "TWIN", is_active: false),
    gene("G7", "QUIET", is_active: false),
  ])
}

fn read_list(text: Str) -> GeneList {
  study = awkward_study()
  list_of(study, entries_in(text, study))
}

test "an entry matches every gene that has it as its whole locus or name, ignoring capitals" {
  (text, ids) = each(("G1", [0, 1]), ("Dhn1", [0, 2]), ("g2", [2, 3]), ("G4 ψ-éTUDE twin", [4, 5]))
  expect read_list(text) == GeneList { genes: Set.of(ids.map(id => Size(id))), unused: [] }
  expect read_list("DHN G DHN11").genes.is_empty()
}

test "an unused entry is given once, as it was first written, with its reason" {
  list = read_list("nope quiet G5 NOPE g6 g5 Quiet")
  expect list.genes == Set.of([5])
  expect list.unused.map(it => (it.entry, it.reason))
    == [("nope", :unknown), ("quiet", :silent), ("g6", :silent)]
}

// With so few words, genes and entries often share one, or part of one.
table Word | text: Str {
  a        | "ab"
  b        | "AB"
  c        | "cd"
  d        | "Cd"
  e        | "ef"
  f        | "gh"
  g        | "ab;cd"
  h        | "AB;CD"
  i        | "ef;1"
  j        | "ab;cd;1"
}

table Gap   | text: Str {
  space     | " "
  tab       | "\t"
  comma     | ", "
  semicolon | ";"
  padded    | "; ;"
  line_end  | "\r\n"
}

// A row has a locus, any name, and whether the gene is active.
fn genes_of(rows: [(Word, Word?, Bool)]) -> List<Gene> {
  rows.map(
    ((locus, name, is_active)) => gene(
      locus.text,
      name.map(it => Text(it.text)),
      is_active: is_active,
    )
  )
}

test "a gene's own locus or name selects it, and no gene that's called something else" (
  rows: List<(Word, Word?, Bool)>,
  before: Gap,
  after: Gap,
) {
  study = study_of(genes_of(rows))
  for word in (study.background + study.silent).flat_map(it => [it.locus, it.name()]) {
    list = list_of(study, entries_in("{before.text}{word}{after.text}", study))
    for id, it in study.background { expect list.genes.has(id) == is_called(it, word) }
    expect list.unused.all(it => it == Unused { entry: word, reason: :silent })
  }
}

fn plain_entries(text: Str, genes: [Gene]) -> List<Text> {
  var entries = List<Text>()
  for word in text.replace(",", " ").words() {
    var piece = word
    while piece.strip_prefix(";") is some(rest) { piece = rest }
    while piece.strip_suffix(";") is some(rest) { piece = rest }
    is_whole = genes.any(it => is_called(it, piece))
    for entry in (if is_whole { Text(piece) } else { piece.replace(";", " ") }).words() {
      entries.push(entry)
    }
  }

  entries
}

test "any list gives what a plain search gives" (
  rows: List<(Word, Word?, Bool)>,
  written: List<(Word, Gap)>,
) {
  genes = genes_of(rows)
  study = study_of(genes)
  text = written.map(((word, gap)) => "{word.text}{gap.text}").join("")

  var ids = Set<Size>(), unused = List<Unused>()
  for entry in plain_entries(text, genes) {
    for id, it in study.background {
      if is_called(it, entry) { ids.add(id) }
    }

    is_repeat = unused.any(it => it.entry.equals_no_case_ascii(entry))
    if is_repeat or study.background.any(it => is_called(it, entry)) { continue }
    reason: Reason = if genes.any(it => is_called(it, entry)) { :silent } else { :unknown }
    unused.push(Unused { entry, reason })
  }

  expect list_of(study, entries_in(text, study)) == GeneList { genes: ids, unused }
}

fn is_called(it: Gene, word: Str) -> Bool {
  it.locus.equals_no_case_ascii(word) or (it.symbol else "").equals_no_case_ascii(word)
}

test "a list selects its genes in the background's order, and boxes narrow it" {
  curves = small_study().curves
  list = GeneList { genes: Set.of([Size(9), 4, 0]), unused: [] }
  up = TimeBox { first: 5, last: 6, low: 200, high: 400 }
  expect select_listed(curves, [], list) == [0, 4, 9]
  expect select_listed(curves, [up], list) == [0, 4]
  expect select_listed(curves, [up], none) == [0, 1, 2, 3, 4, 5]
}
