// The hierarchy of function labels. A label may have several parents, so there can be more than
// one path from a narrow label up to a broad one. A label's id is its position in the list.
import ./ids { ids_below }

pub data Label { name: Text, parents: List<Size> = [] }

pub type Hierarchy {
  pub readonly labels: List<Label>,

  // This holds `leads_to` for every pair, since it's asked about a million times at the start.
  reach: List<List<Bool>>,
}
  claim parents_come_first(@labels)
  claim @reach.size == @labels.size
  claim every narrow, row in @reach {
    row.size == @labels.size
      and every broad, reaches in row { reaches == leads_to(@labels, narrow, broad) }
  }

// This order rules out cycles.
pub fn parents_come_first(labels: [Label]) -> Bool {
  every id in 0..labels.size { labels[id].parents.all(parent => parent < id) }
}

// Whether `broad` is `narrow` itself, or can be reached from it by going up through parents.
pub fn leads_to(labels: [Label], narrow: Size, broad: Size) -> Bool {
  proved require parents_come_first(labels), narrow < labels.size

  narrow == broad or labels[narrow].parents.any(parent => leads_to(labels, parent, broad))
}

// Returns none unless each label comes after all of its parents.
pub fn Hierarchy.of(take labels: List<Label>) -> Hierarchy? {
  claim (result is none) == not parents_come_first(labels)
  claim if result is some(hierarchy) { hierarchy.labels == labels }

  if not parents_come_first(labels) { return none }
  reach = List.filled_by(labels.size, narrow => {
    List.filled_by(labels.size, broad => leads_to(labels, narrow, broad))
  })

  Hierarchy { labels, reach }
}

// Whether a gene that was given these labels belongs under `function`.
pub fn Hierarchy.covers(self, function: Size, given: [Size]) -> Bool {
  require function < @labels.size
  claim result == any label in given { label < @labels.size and leads_to(@labels, label, function) }

  given.any(label => label < @labels.size and @reach[label][function])
}

pub fn Hierarchy.name(self, id: Size) -> Str { @labels[id].name }

pub fn Hierarchy.find(self, name: Str) -> Size? { @labels.find_where(label => label.name == name) }

pub fn Hierarchy.children(self, id: Size) -> List<Size> {
  ids_below(@labels.size).filter(child => @labels[child].parents.has(id))
}
