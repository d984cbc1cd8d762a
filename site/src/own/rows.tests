const columns: List<Text> = ["function", "parent"]

test "commas or tabs, either line end, quotes, a mark and blank lines all give the same rows" {
  (mark, gap, end) = (each("", "\u{feff}"), each(",", "\t"), each("\n", "\r\n"))
  lines = ["", `"function"|parent`, "  ", ` a |"b, ""c"""`, "|", `"two`, `lines"|`, "last|row"]
  sheet = read_sheet(mark + lines.join(end).replace("|", gap), columns)
  expect sheet.heading == Row { line: 2, cells: columns } and sheet.damage is none
  expect sheet.rows == [
    Row { line: 4, cells: ["a", `b, "c"`] },
    Row { line: 6, cells: ["two{end}lines", ""] },
    Row { line: 8, cells: ["last", "row"] },
  ]
}

test "a file of tabs may have more commas than tabs" {
  expect read_sheet("function\tparent\na,b,c\td,e", columns).rows[0].cells == ["a,b,c", "d,e"]
}

test "a wrong heading is refused" {
  (text, line, reason) = each(
    ("\n\n", 1, "There's no heading row."),
    ("\nparent,function", 2, "Column 1 is headed “parent”, and should be “function”."),
    ("function", 1, "Column 2 is headed “”, and should be “parent”."),
  )
  expect read_sheet(text, columns) fails Fault { line, reason }
}

test "the rows before a stray quote are kept" {
  sheet = read_sheet("function,parent\na,\n\"b,\nc,\n", columns)
  expect sheet.rows.size == 1
  expect sheet.damage
    == Fault { line: 3, reason: "“\"b,” can't be read, since a quote isn't closed." }
}

test "reading stops at the most rows that are asked for" {
  expect read_sheet("function,parent\n" + "a,\n".repeat(9), columns, most_rows: 3).rows.size == 3
}
