// How a message quotes something that she wrote.

// A message gives no more of a value than this.
const most_quoted_chars = 60

pub fn quoted(value: Str) -> Text {
  start = value.first_chars(most_quoted_chars)
  if start.size < value.size { "“{start}…”" } else { "“{value}”" }
}
