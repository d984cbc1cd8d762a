// The invented function labels, which are read from the outline in functions.txt. A label's parent
// is the line that it's indented under, and these notes may follow its name:
// - `under X` gives it another parent, which has to come earlier in the file.
// - `family X` means that genes are given this label, and are named X1, X2 and so on.
// - `with X` means that those genes are nearly always given the label X too.
import ../rules/hierarchy { Hierarchy, Label }

const outline: [u8] = embed "functions.txt"

pub data Family { symbol: Text, label: Size, companions: List<Size> }
pub data Catalog { hierarchy: Hierarchy, families: List<Family> }

data Line { depth: Size, name: Text, notes: List<Text> }

pub fn Catalog.standard() -> Catalog { Catalog.read(outline.utf8_lossy()) }

// The outline is part of the program, so a mistake in it is a bug, and panics.
fn Catalog.read(text: Str) -> Catalog {
  lines = text.lines().map(line => read_line(line))
  labels =
    List.filled_by(lines.size, id => Label { name: lines[id].name, parents: parents(lines, id) })
  hierarchy = Hierarchy.of(labels) else panic("a label comes before its parent")
  var families = List<Family>()
  for label, line in lines {
    for symbol in line.values_of("family ") {
      companions = line.values_of("with ").map(name => id_of(lines, name))
      families.push(Family { symbol, label, companions })
    }
  }

  Catalog { hierarchy, families }
}

pub fn Catalog.family(self, symbol: Str) -> Family {
  @families.first_where(family => family.symbol == symbol) else panic("no family is {symbol}")
}

fn read_line(line: Str) -> Line {
  parts: List<Text> = line.split('|').list().map(part => part.trim())
  indent = line.size - line.trim().size
  Line { depth: indent / 2, name: parts[0], notes: parts[1..] }
}

fn Line.values_of(self, prefix: Str) -> List<Text> {
  @notes.filter_map(note => Text(try note.strip_prefix(prefix)))
}

fn parents(lines: [Line], id: Size) -> List<Size> {
  others = lines[id].values_of("under ").map(name => id_of(lines, name))
  above = lines[..id].find_last_where(line => line.depth < lines[id].depth) else return others
  [above] + others
}

fn id_of(lines: [Line], name: Str) -> Size {
  lines.find_where(line => line.name == name) else panic("no label is {name}")
}
