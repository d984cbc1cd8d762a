// The genes that a pasted list names, the entries that name none, and what the list selects.
import unicode
import ./boxes { TimeBox, are_on_the_chart, select }
import ./gene { Curve, Gene }
import ./ids { ids_below }
import ./study { Study }

pub type Reason = unknown | silent
pub data Unused { entry: Text, reason: Reason }

// `genes` are ids in the background of the experiment that the list was read for.
pub data GeneList { genes: Set<Size>, unused: List<Unused> }

const semicolons = ascii_set(";")

// A semicolon separates entries, unless it's inside a gene's locus or name, such as PIP2;1.
pub fn entries_in(text: Str, study: Study) -> List<Text> {
  // A gene that she names is never lost by being split.
  claim every piece in pieces_in(text) {
    if matches_any(piece, study.background) or matches_any(piece, study.silent) {
      result.has(piece)
    }
  }

  // Most lists have nothing more to split, and needn't wait for every gene's keys.
  pieces = pieces_in(text)
  if not pieces.any(piece => piece.has(';')) { return pieces }

  (active, silent) = (all_keys(study.background), all_keys(study.silent))
  var entries = List<Text>()
  for piece in pieces {
    key = unicode.name_key(piece)
    if active.has(key) or silent.has(key) {
      entries.push(piece)
    } else {
      entries.append(pieces_in(piece.replace(";", " ")))
    }
  }

  entries
}

// A list that's copied from a paper may have no-break spaces, which `Str.words` wouldn't split at.
fn pieces_in(text: Str) -> List<Text> {
  spaced = text.replace(",", " ")
  pieces = unicode.words(spaced).map(word => Text(word.trim_chars(semicolons)))
  pieces.filter(piece => not piece.is_empty())
}

spec fn matches(entry: Str, gene: Gene) -> Bool {
  unicode.name_key(entry) == unicode.name_key(gene.locus)
    or (gene.symbol is some(name) and unicode.name_key(entry) == unicode.name_key(name))
}

spec fn matches_any(entry: Str, genes: [Gene]) -> Bool {
  any gene in genes { matches(entry, gene) }
}

spec fn is_same_entry(a: Str, b: Str) -> Bool { unicode.name_key(a) == unicode.name_key(b) }

pub fn list_of(study: Study, entries: [Text]) -> GeneList {
  claim every id in result.genes { id < study.background.size }
  claim every id, gene in study.background {
    result.genes.has(id) == any entry in entries { matches(entry, gene) }
  }

  // No entry is dropped without a word, and none is blamed wrongly or twice.
  claim every entry in entries {
    matches_any(entry, study.background)
      or any it in result.unused { is_same_entry(it.entry, entry) }
  }

  claim every it in result.unused {
    entries.has(it.entry)
      and not matches_any(it.entry, study.background)
      and (it.reason == :silent) == matches_any(it.entry, study.silent)
  }

  claim result.unused.all_distinct(it => unicode.name_key(it.entry))

  GeneList {
    genes: genes_named(study.background, entries),
    unused: unused_of(entries, all_keys(study.background), all_keys(study.silent)),
  }
}

fn genes_named(genes: [Gene], entries: [Text]) -> Set<Size> {
  wanted = Set.of(entries.map(entry => unicode.name_key(entry)))
  Set.of(ids_below(genes.size).filter(id => keys_of(genes[id]).any(key => wanted.has(key))))
}

// `active` and `silent` are the keys of those genes' loci and names.
fn unused_of(entries: [Text], active: Set<Text>, silent: Set<Text>) -> List<Unused> {
  claim every entry in entries {
    active.has(unicode.name_key(entry)) or any it in result { is_same_entry(it.entry, entry) }
  }

  claim every it in result {
    entries.has(it.entry)
      and not active.has(unicode.name_key(it.entry))
      and (it.reason == :silent) == silent.has(unicode.name_key(it.entry))
  }

  claim result.all_distinct(it => unicode.name_key(it.entry))

  var unused = List<Unused>(), seen = Set<Text>()
  for entry in entries {
    invariant every key: Text {
      seen.has(key) == any it in unused { unicode.name_key(it.entry) == key }
    }

    key = unicode.name_key(entry)
    if active.has(key) or seen.has(key) { continue }
    unused.push(Unused { entry, reason: if silent.has(key) { :silent } else { :unknown } })
    seen.add(key)
  }

  unused
}

fn all_keys(genes: [Gene]) -> Set<Text> {
  claim every entry: Text {
    result.has(unicode.name_key(entry)) == matches_any(entry, genes)
  }

  Set.of(genes.flat_map(keys_of))
}

fn keys_of(gene: Gene) -> List<Text> {
  [unicode.name_key(gene.locus), unicode.name_key(gene.name())]
}

// Returns the ids of the curves that every box admits and that are on any list, in order.
pub fn select_listed(curves: [Curve], boxes: [TimeBox], list: GeneList?) -> List<Size> {
  require are_on_the_chart(boxes, curves)
  claim if list is none { result == select(curves, boxes) }
  claim if list is some(listed) {
    result == select(curves, boxes).filter(id => listed.genes.has(id))
  }

  admitted = select(curves, boxes)
  listed = list else return admitted
  admitted.filter(id => listed.genes.has(id))
}

// The tests and the leads go by these ids, and aren't told how they were selected.
pub proof fn a_list_selects_as_its_boxes_do(curves: [Curve], boxes: [TimeBox], list: GeneList) {
  require are_on_the_chart(boxes, curves)
  require every id in 0..curves.size { list.genes.has(id) == select(curves, boxes).has(id) }
  claim select_listed(curves, [], list) == select(curves, boxes)

  same_members_sorted(select_listed(curves, [], list), select(curves, boxes), (a, b) => a < b)
}

// Whatever the boxes, she's never shown a result that rests on a gene that she didn't list.
pub proof fn only_listed_genes_are_selected(study: Study, boxes: [TimeBox], entries: [Text]) {
  require are_on_the_chart(boxes, study.curves)
  claim every id in select_listed(study.curves, boxes, list_of(study, entries)) {
    id < study.background.size and any entry in entries { matches(entry, study.background[id]) }
  }
}
