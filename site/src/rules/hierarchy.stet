// The hierarchy of function labels. A label may have several parents, so there can be more than
// one path from a narrow label up to a broad one. A label's id is its position in the list.
import ./ids { ids_below }

pub data Label { name: Text, parents: List<Size> = [] }

pub type Hierarchy {
  pub readonly labels: List<Label>,

  // This holds `leads_to` for every pair, since it's asked about a million times at the start.
  reach: List<List<Bool>>,
}
  claim parents_come_first(@labels)
  claim @reach.size == @labels.size
  claim every narrow, row in @reach {
    row.size == @labels.size
      and every broad, reaches in row { reaches == leads_to(@labels, narrow, broad) }
  }

// This order rules out cycles.
pub fn parents_come_first(labels: [Label]) -> Bool {
  every id in 0..labels.size { labels[id].parents.all(parent => parent < id) }
}

// This is the hierarchy as it's read, from the top down: a function includes itself, and whatever
// any of its children includes.
pub spec fn includes(labels: [Label], broad: Int, narrow: Int) -> Bool {
  require 0 <= broad
  decreases max(0, labels.size - broad)

  narrow == broad or any child in broad + 1..labels.size {
    labels[child].parents.has(broad) and includes(labels, child, narrow)
  }
}

// Whether `broad` is `narrow` itself, or can be reached from it by going up through parents.
pub fn leads_to(labels: [Label], narrow: Size, broad: Size) -> Bool {
  proved require parents_come_first(labels), narrow < labels.size
  claim result == includes(labels, broad, narrow)
  claim terminates
  claim never panics except ["deep recursion"]
  decreases narrow

  proof included_through_a_parent(labels, broad, narrow)
  narrow == broad or labels[narrow].parents.any(parent => leads_to(labels, parent, broad))
}

// A path down to a label ends with a step from one of its parents, which is where the walk begins.
proof fn included_through_a_parent(labels: [Label], broad: Int, narrow: Size) {
  require parents_come_first(labels), 0 <= broad, narrow < labels.size
  claim includes(labels, broad, narrow)
    == (narrow == broad or any parent in labels[narrow].parents { includes(labels, broad, parent) })
  decreases max(0, labels.size - broad)

  prove every child in broad + 1..labels.size {
    includes(labels, child, narrow)
      == (narrow == child
        or any parent in labels[narrow].parents { includes(labels, child, parent) })
  } by {
    included_through_a_parent(labels, child, narrow)
  }
}

// Returns none unless each label comes after all of its parents.
pub fn Hierarchy.of(take labels: List<Label>) -> Hierarchy? {
  claim (result is none) == not parents_come_first(labels)
  claim if result is some(hierarchy) { hierarchy.labels == labels }

  if not parents_come_first(labels) { return none }
  reach = List.filled_by(labels.size, narrow => {
    List.filled_by(labels.size, broad => leads_to(labels, narrow, broad))
  })

  Hierarchy { labels, reach }
}

// Whether a gene that was given these labels belongs under `function`.
pub fn Hierarchy.covers(self, function: Size, given: [Size]) -> Bool {
  require function < @labels.size
  claim result == any label in given { label < @labels.size and leads_to(@labels, label, function) }

  given.any(label => label < @labels.size and @reach[label][function])
}

pub fn Hierarchy.name(self, id: Size) -> Str { @labels[id].name }

pub fn Hierarchy.find(self, name: Str) -> Size? { @labels.find_where(label => label.name == name) }

pub fn Hierarchy.children(self, id: Size) -> List<Size> {
  claim every child: Size {
    result.has(child) == (child < @labels.size and @labels[child].parents.has(id))
  }

  ids_below(@labels.size).filter(child => @labels[child].parents.has(id))
}
