// Where samples and levels go on the time chart, as fractions of its width and height. Each sample
// is in the middle of a column, so that the heat map lines up below it.
import ../rules/gene { Level, max_level }
import ../rules/samples { Sample, sample_count }

pub fn x_of(sample: Sample) -> F64 { (F64(sample) + 0.5) / F64(sample_count) }
pub fn y_of(level: Level) -> F64 { 0.5 - F64(level) / F64(2 * max_level) }

// Gives a level as a signed log2, such as "+2.5".
pub fn level_text(level: Level) -> Text {
  tenths = (level.abs() + 5) / 10
  sign = if tenths == 0 { "" } else if level > 0 { "+" } else { "−" }
  "{sign}{tenths / 10}.{tenths % 10}"
}

expect [250, -600, 0, -4, 95].map(level => level_text(level))
  == ["+2.5", "−6.0", "0.0", "0.0", "+1.0"]
