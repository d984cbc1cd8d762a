// The twelve times at which leaves were sampled. Watering stops on day 0, and starts again just
// after the sample on day 12.

pub const time_count = 12
pub const last_time = time_count - 1
pub const last_dry_time = 6

pub type Time = Int where 0 <= it <= last_time

const times: List<Text> = [
  "day 0", "day 2", "day 4", "day 6", "day 8", "day 10", "day 12",
  "+1 h", "+6 h", "+1 d", "+2 d", "+4 d",
]

pub fn time_name(time: Time) -> Str { times[time] }
