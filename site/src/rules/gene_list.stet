// The genes that a pasted list names, the entries that name none, and what the list selects.
import unicode
import ./boxes { TimeBox, are_on_the_chart, select }
import ./gene { Curve, Gene }
import ./ids { ids_below }
import ./study { Study }

pub type Reason = unknown | silent
pub data Unused { entry: Text, reason: Reason }

// `genes` are ids in the background of the experiment that the list was read for.
pub data GeneList { genes: Set<Size>, unused: List<Unused> }

// A list that's copied from a paper may have no-break spaces, which `Str.words` wouldn't split at.
pub fn entries_in(text: Str) -> List<Text> {
  spaced = text.replace(",", " ").replace(";", " ")
  unicode.words(spaced).map(word => Text(word))
}

spec fn matches(entry: Str, gene: Gene) -> Bool {
  unicode.name_key(entry) == unicode.name_key(gene.code)
    or (gene.symbol is some(name) and unicode.name_key(entry) == unicode.name_key(name))
}

spec fn matches_any(entry: Str, genes: [Gene]) -> Bool {
  any gene in genes { matches(entry, gene) }
}

spec fn is_same_entry(a: Str, b: Str) -> Bool { unicode.name_key(a) == unicode.name_key(b) }

pub fn list_of(study: Study, entries: [Text]) -> GeneList {
  claim every id in result.genes { id < study.background.size }
  claim every id, gene in study.background {
    result.genes.has(id) == any entry in entries { matches(entry, gene) }
  }

  // No entry is dropped without a word, and none is blamed wrongly or twice.
  claim every entry in entries {
    matches_any(entry, study.background)
      or any it in result.unused { is_same_entry(it.entry, entry) }
  }

  claim every it in result.unused {
    entries.has(it.entry)
      and not matches_any(it.entry, study.background)
      and (it.reason == :silent) == matches_any(it.entry, study.silent)
  }

  claim result.unused.all_distinct(it => unicode.name_key(it.entry))

  GeneList { genes: genes_named(study.background, entries), unused: unused_of(study, entries) }
}

fn genes_named(genes: [Gene], entries: [Text]) -> Set<Size> {
  wanted = Set.of(entries.map(entry => unicode.name_key(entry)))
  Set.of(ids_below(genes.size).filter(id => keys_of(genes[id]).any(key => wanted.has(key))))
}

fn unused_of(study: Study, entries: [Text]) -> List<Unused> {
  active = Set.of(study.background.flat_map(keys_of))
  silent = Set.of(study.silent.flat_map(keys_of))
  var unused = List<Unused>(), seen = Set<Text>()
  for entry in entries {
    key = unicode.name_key(entry)
    if active.has(key) or seen.has(key) { continue }
    unused.push(Unused { entry, reason: if silent.has(key) { :silent } else { :unknown } })
    seen.add(key)
  }

  unused
}

fn keys_of(gene: Gene) -> List<Text> {
  [unicode.name_key(gene.code), unicode.name_key(gene.name())]
}

// Returns the ids of the curves that every box admits and that are on any list, in order.
pub fn select_listed(curves: [Curve], boxes: [TimeBox], list: GeneList?) -> List<Size> {
  require are_on_the_chart(boxes, curves)
  claim if list is none { result == select(curves, boxes) }
  claim if list is some(listed) {
    result == select(curves, boxes).filter(id => listed.genes.has(id))
  }

  admitted = select(curves, boxes)
  listed = list else return admitted
  admitted.filter(id => listed.genes.has(id))
}
