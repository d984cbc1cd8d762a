import ./small_files { small_functions }

fn file_of(rows: Str) -> Text { "function,parent\n" + rows.replace(" ", "\n") }

test "each function comes after its parents, and otherwise in the file's order" {
  expect read_functions(small_functions).labels == [
    Label { name: "stress" },
    Label { name: "drying", parents: [0] },
    Label { name: "protection", parents: [0] },
    Label { name: "dehydrins", parents: [1, 2] },
    Label { name: "growth" },
  ]
}

test "a repeated row adds nothing, and a file may list no functions" {
  expect read_functions(file_of("a, b,a b,a b,")).labels
    == [Label { name: "a" }, Label { name: "b", parents: [0] }]
  expect read_functions(file_of("")).labels == []
}

test "the first fault is given, with its line and its value" {
  (rows, line, reason) = each(
    ("a, b,c", 3, "The parent “c” isn't listed as a function."),
    ("a, ,a", 3, "The function under “a” is blank."),
    ("a,b b", 3, "“b” has 1 cell, but the heading has 2."),
    ("a,x b,a,a", 2, "The parent “x” isn't listed as a function."),
    ("a,a", 2, "The parent “a” makes “a” include itself."),
    ("d,a a,b b,c c,a e,d", 5, "The parent “a” makes “c” include itself."),
    ("a,b b,a c,x", 3, "The parent “a” makes “b” include itself."),
    ("a,b c,x b,a", 3, "The parent “x” isn't listed as a function."),
    (`a,c "b, c,`, 3, `“"b,” can't be read, since a quote isn't closed.`),
  )
  expect read_functions(file_of(rows)) fails Fault { line, reason }
}

test "a third column is a wrong heading" {
  expect read_functions("function,parent,note\n") fails Fault {
    line: 1,
    reason: "Column 3 is headed “note”, but there should be only two.",
  }
}

test "there may be 5,000 functions, in more rows than that, and no more" {
  rows = "a, b, " + List.filled_by(4998, at => "f{at},a f{at},b").join(" ")
  expect read_functions(file_of(rows)).labels.size == 5000
  expect read_functions(file_of("{rows} more,")) fails Fault {
    line: 10_000,
    reason: "“more” passes the limit of 5,000 functions.",
  }
}

type Name = Int where 0 <= it < 6

// Whether a chain of these (function, parent) pairs goes from one function up to the other.
fn leads_up(pairs: [(Name, Name)], from: Name, to: Name) -> Bool {
  var reached = Set.of(pairs.filter(it => it.0 == from).map(it => it.1))
  for _ in 0..6 {
    reached.extend(pairs.filter(it => reached.has(it.0)).map(it => it.1))
  }

  reached.has(to)
}

fn has_circle(pairs: [(Name, Name)]) -> Bool { pairs.any(it => leads_up(pairs, it.0, it.0)) }

type Pairs = List<(Name, Name)> where it.size <= 8

test "rows in any order give just their hierarchy, or else the line that closes a circle" (
  pairs: Pairs,
) {
  text = file_of(pairs.map(it => "{it.0},{it.1} ").join("") + "0, 1, 2, 3, 4, 5,")
  hierarchy = read_functions(text) catch fault {
    expect has_circle(pairs[..fault.line - 1]) and not has_circle(pairs[..fault.line - 2])
    return
  }

  expect not has_circle(pairs) and hierarchy.labels.size == 6
  ids = List.filled_by(6, name => hierarchy.find("{name}") else panic("{name} is missing"))
  for narrow in 0..6 {
    for broad in 0..6 {
      is_included = narrow == broad or leads_up(pairs, narrow, broad)
      expect hierarchy.covers(ids[broad], [ids[narrow]]) == is_included
      expect not is_included or ids[broad] <= ids[narrow]
    }
  }
}
