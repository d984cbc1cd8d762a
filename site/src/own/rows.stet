// Splits a CSV or tab-separated file into rows, each of which knows its line.
import csv
import ../text/quoting { quoted }

// `reason` is a sentence that has the value at fault.
pub data Fault { line: Size, reason: Text }

pub data Row { line: Size, cells: List<Text> }

// If the text stops making sense partway, `rows` are those before `damage`, so that a fault in one
// of them can be given first.
pub data Sheet { heading: Row, rows: List<Row>, damage: Fault? }

// Reads the heading and up to `most_rows` more. The heading has to begin with these `columns`.
pub fn read_sheet(text: Str, columns: [Text], most_rows: Int = Int.max_value()) -> Sheet {
  var reader = csv.reader(text, separator_of(text))
  var rows = List<Row>(), damage: Fault? = none
  while rows.size <= most_rows {
    has_row = reader.next() catch error {
      damage = fault_of(error, text)
      false
    }

    if not has_row { break }

    // A spreadsheet saves a blank line as a row of empty cells.
    if reader.row.all(cell => cell.is_blank()) { continue }
    rows.push(Row { line: reader.line, cells: reader.row.map(cell => cell.trim()) })
  }

  if rows.is_empty() {
    fail damage else Fault { line: 1, reason: "There's no heading row." }
  }

  heading = rows.remove(0)
  for at, wanted in columns {
    found = heading.cells.get(at) else ""
    if found != wanted {
      fail heading.fault(
        "Column {at + 1} is headed {quoted(found)}, and should be {quoted(wanted)}."
      )
    }
  }

  Sheet { heading, rows, damage }
}

// The first heading is one word, so the separator is whichever comes next.
fn separator_of(text: Str) -> csv.Separator {
  var is_in_heading = false
  for byte in text.bytes {
    if byte is 'a'..='z' | 'A'..='Z' { is_in_heading = true }
    if is_in_heading and byte == '\t' { return '\t' }
    if is_in_heading and byte == ',' { break }
  }

  ','
}

fn fault_of(error: csv.ParseError, text: Str) -> Fault {
  line = text.lines().get(error.line - 1) else ""
  Fault { line: error.line, reason: "{quoted(line)} can't be read, since {error.kind.message()}." }
}

pub fn Row.fault(self, reason: Str) -> Fault { Fault { line: @line, reason } }

pub fn Row.check_length(self, heading: Row) {
  claim succeeds == (@cells.size == heading.cells.size)

  if @cells.size == heading.cells.size { return }
  cells = @cells.size.with_noun("cell", "cells")
  fail @fault("{quoted(@cells.join(","))} has {cells}, but the heading has {heading.cells.size}.")
}
