// How a level and a box are written.
import ../rules/boxes { TimeBox }
import ../rules/gene { Level }

// Gives a level as a signed log2, such as "+2.5".
pub fn level_text(level: Int) -> Text {
  tenths = (level.abs() + 5) / 10
  sign = if tenths == 0 { "" } else { sign_of(level) }
  "{sign}{tenths / 10}.{tenths % 10}"
}

expect [250, -600, 0, -4, 95].map(level => level_text(level))
  == ["+2.5", "−6.0", "0.0", "0.0", "+1.0"]

// This adds the hundredths if there are any, as there may be in a box that comes from a link.
fn exact_level_text(level: Level) -> Text {
  if level % 10 == 0 { return level_text(level) }
  "{sign_of(level)}{level.abs() / 100}.{(level.abs() % 100).zero_pad(2)}"
}

fn sign_of(level: Int) -> Str {
  if level > 0 { "+" } else { "−" }
}

pub fn box_text(box: TimeBox, times: [Text]) -> Text {
  until = if box.last == box.first { "" } else { " to {times[box.last]}" }
  "{exact_level_text(box.low)} to {exact_level_text(box.high)}, {times[box.first]}{until}"
}

test "the words for a box give its very levels, whatever they are" {
  for level in -600..=600 {
    words = box_text(TimeBox { first: 0, last: 0, low: level, high: level }, ["day 0"])
    [low, _, high, ..] =
      words.replace("−", "-").replace(",", "").words().list() else panic("{words} is too short")
    expect low.to_float() == F64(level) / 100.0 and high == low
  }
}
