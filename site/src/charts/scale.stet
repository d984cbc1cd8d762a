// Where times and levels go on the time chart, as fractions of its width and height. Each time
// is in the middle of a column, so that the heat map lines up below it.
import ../rules/gene { Level, max_level }
import ../rules/samples { Time, TimeCount }

pub fn x_of(time: Time, time_count: TimeCount) -> F64 { (F64(time) + 0.5) / F64(time_count) }
pub fn y_of(level: Level) -> F64 { 0.5 - F64(level) / F64(2 * max_level) }

// A place on a chart. It's outside 0 to 1 when a drag goes past the edge.
pub data Spot { x: F64, y: F64 }

pub fn Spot.nearest_time(self, time_count: TimeCount) -> Time {
  (@x * F64(time_count)).floor().to_int_clamped(0, time_count - 1)
}

// Boxes are drawn and moved in tenths.
pub const level_step = 10
const most_steps = max_level / level_step

pub fn Spot.nearest_level(self) -> Level {
  level_step * ((0.5 - @y) * F64(2 * most_steps)).round().to_int_clamped(-most_steps, most_steps)
}

// This counts the part of the way that's outside the chart, where a box's handle may be.
pub fn Spot.levels_up_to(self, other: Spot) -> Int {
  steps = ((@y - other.y) * F64(2 * most_steps)).round()
  level_step * steps.to_int_clamped(-2 * most_steps, 2 * most_steps)
}
