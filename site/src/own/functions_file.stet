// Reads a researcher's functions file, which has a row for each parent of each function.
import ../rules/hierarchy { Hierarchy, Label }
import ../rules/ids { ids_below }
import ../text/quoting { quoted }
import ./rows { Fault, Sheet, read_sheet }

pub const function_columns: List<Text> = ["function", "parent"]
pub const most_functions = 5000

// This is a row that gives a function a parent. Here a function is numbered by where it first
// appears in the file.
data Parentage { line: Size, child: Size, parent: Size }

pub fn read_functions(text: Str) -> Hierarchy {
  sheet = read_sheet(text, function_columns)
  if sheet.heading.cells.get(2) is some(extra) {
    fail sheet.heading.fault("Column 3 is headed {quoted(extra)}, but there should be only two.")
  }

  names = Set.of(sheet.rows.map(row => row.cells[0]))
  var parentages = List<Parentage>(), fault: Fault? = none
  _ = add_parentages(edit parentages, sheet, names) catch found { fault = found }

  // The parentages are from the lines above that fault, so a circle among them comes first.
  order = parents_first(names.size, parentages) else fail circle_in(parentages, names)
  if fault is some(first) { fail first }

  var ids: List<Size> = List.filled(order.size, 0)
  for id, function in order { ids[function] = id }
  var labels = order.map(function => Label { name: names.key_at(function) })
  for parentage in parentages {
    labels[ids[parentage.child]].parents.push_unique(ids[parentage.parent])
  }

  Hierarchy.of(labels) else panic("each function was put after its parents")
}

fn add_parentages(edit parentages: List<Parentage>, sheet: Sheet, names: Set<Text>) {
  for row in sheet.rows {
    row.check_length(sheet.heading)
    (name, parent_name) = (row.cells[0], row.cells[1])
    if name.is_empty() {
      fail row.fault("The function under {quoted(parent_name)} is blank.")
    }

    child = names.position(name) else panic("every row's function is listed")
    if child >= most_functions {
      fail row.fault("{quoted(name)} passes the limit of {most_functions.with_commas()} functions.")
    }

    if parent_name.is_empty() { continue }
    if names.position(parent_name) is some(parent) {
      parentages.push(Parentage { line: row.line, child, parent })
    } else if sheet.damage is none {
      // In a damaged file, it may be listed in the part that can't be read.
      fail row.fault("The parent {quoted(parent_name)} isn't listed as a function.")
    }
  }

  if sheet.damage is some(damage) { fail damage }
}

// Takes next, each time, the first function whose parents have all been taken. So a file that's
// already in such an order keeps it. Returns none if the parentages make a circle.
fn parents_first(count: Size, parentages: [Parentage]) -> List<Size>? {
  var children = List.filled(count, List<Size>()), parents_left = List.filled(count, 0)
  for parentage in parentages {
    children[parentage.parent].push(parentage.child)
    parents_left[parentage.child] += 1
  }

  var ready = Heap.of(ids_below(count).filter(it => parents_left[it] == 0), (a, b) => a < b)
  var order = List<Size>()
  while ready.pop((a, b) => a < b) is some(function) {
    order.push(function)
    for child in children[function] {
      parents_left[child] -= 1
      if parents_left[child] == 0 { ready.push(child, (a, b) => a < b) }
    }
  }

  if order.size == count { order } else { none }
}

// The fault is on the first line that closes a circle.
fn circle_in(parentages: [Parentage], names: Set<Text>) -> Fault {
  closing = ids_below(parentages.size)
    .partition_point(last => parents_first(names.size, parentages[..last + 1]) is not none)
  Parentage { line, child, parent } = parentages[closing]
  (name, parent_name) = (quoted(names.key_at(child)), quoted(names.key_at(parent)))
  Fault { line, reason: "The parent {parent_name} makes {name} include itself." }
}
