// The hierarchy of function labels. A label may have several parents, so there can be more than
// one path from a narrow label up to a broad one. A label's id is its position in the list.
import ./ids { ids_below }

pub data Label { name: Text, parents: List<Size> = [] }

pub type Hierarchy {
  pub readonly labels: List<Label>,

  // For each label, these are the functions that include it, itself among them.
  pub readonly above: List<List<Size>>,
}
  claim parents_come_first(@labels)
  claim @above.size == @labels.size
  claim every narrow, functions in @above { is_all_above(@labels, narrow, functions) }

spec fn is_all_above(labels: [Label], narrow: Int, functions: [Size]) -> Bool {
  every broad: Size { functions.has(broad) == includes(labels, broad, narrow) }
}

// This order rules out cycles.
pub fn parents_come_first(labels: [Label]) -> Bool {
  every id in 0..labels.size { labels[id].parents.all(parent => parent < id) }
}

// This is the hierarchy as it's read, from the top down: a function includes itself, and whatever
// any of its children includes.
pub spec fn includes(labels: [Label], broad: Int, narrow: Int) -> Bool {
  require 0 <= broad
  claim if result { broad <= narrow }
  decreases max(0, labels.size - broad)

  narrow == broad or any child in broad + 1..labels.size {
    labels[child].parents.has(broad) and includes(labels, child, narrow)
  }
}

// A path down to a label ends with a step from one of its parents.
proof fn included_through_a_parent(labels: [Label], broad: Int, narrow: Size) {
  require parents_come_first(labels), 0 <= broad, narrow < labels.size
  claim includes(labels, broad, narrow)
    == (narrow == broad or any parent in labels[narrow].parents { includes(labels, broad, parent) })
  decreases max(0, labels.size - broad)

  prove every child in broad + 1..labels.size {
    includes(labels, child, narrow)
      == (narrow == child
        or any parent in labels[narrow].parents { includes(labels, child, parent) })
  } by {
    included_through_a_parent(labels, child, narrow)
  }
}

// Returns none unless each label comes after all of its parents.
pub fn Hierarchy.of(take labels: List<Label>) -> Hierarchy? {
  claim (result is none) == not parents_come_first(labels)
  claim if result is some(hierarchy) { hierarchy.labels == labels }

  if not parents_come_first(labels) { return none }
  var above = List<List<Size>>()
  for narrow, label in labels {
    invariant above.size == narrow
    invariant every done, functions in above { is_all_above(labels, done, functions) }

    var functions = Set.of([Size(narrow)])
    for done, parent in label.parents {
      invariant every broad: Size {
        functions.has(broad)
          == (broad == narrow or any it in label.parents[..done] { includes(labels, broad, it) })
      }

      functions.extend(above[parent])
    }

    prove every broad: Size { functions.has(broad) == includes(labels, broad, narrow) } by {
      included_through_a_parent(labels, broad, narrow)
    }

    above.push(functions.into_list())
  }

  Hierarchy { labels, above }
}

// Whether a gene that was given these labels belongs under `function`.
pub fn Hierarchy.covers(self, function: Size, given: [Size]) -> Bool {
  require function < @labels.size
  claim result == any label in given { label < @labels.size and includes(@labels, function, label) }

  given.any(label => label < @labels.size and @above[label].has(function))
}

pub fn Hierarchy.name(self, id: Size) -> Str { @labels[id].name }

pub fn Hierarchy.find(self, name: Str) -> Size? { @labels.find_where(label => label.name == name) }

pub fn Hierarchy.children(self, id: Size) -> List<Size> {
  claim every child: Size {
    result.has(child) == (child < @labels.size and @labels[child].parents.has(id))
  }

  ids_below(@labels.size).filter(child => @labels[child].parents.has(id))
}
