// The times at which an experiment was sampled, and its samples.

pub const least_times = 3
pub const most_times = 24

pub type TimeCount = Int where least_times <= it <= most_times
pub type Times = List<Text> where least_times <= it.size <= most_times

// This is a position among an experiment's times. The first is the baseline.
pub type Time = Int where 0 <= it < most_times

// Samples with the same time are replicates. A sample's reads are divided by its depth.
pub data Sample { time: Time, depth: F64 = 1.0 }

pub data Sampling { times: Times, samples: List<Sample> }
  where samples.all(sample => sample.time < times.size)

// An invented experiment has one sample at each of these times. Watering stops on day 0, and starts
// again just after the sample on day 12.
pub const invented_sampling = Sampling {
  times: [
    "day 0", "day 2", "day 4", "day 6", "day 8", "day 10", "day 12",
    "+1 h", "+6 h", "+1 d", "+2 d", "+4 d",
  ],
  samples: List.filled_by(12, time => Sample { time }),
}

// The starting points were made for these times, and mean nothing at others.
pub fn Sampling.has_invented_times(self) -> Bool { @times == invented_sampling.times }

// Returns how many times come before rewatering, which begins with the first that starts with "+".
pub fn Sampling.dry_times(self) -> Int {
  @times.find_where(name => name.starts_with("+")) else @times.size
}

test "rewatering begins with the first time that starts with a plus, if there is one" {
  expect invented_sampling.dry_times() == 7
  expect Sampling { times: ["wet", "+1 d", "later"], samples: [] }.dry_times() == 1
  expect Sampling { times: ["wet", "dry", "dry+"], samples: [] }.dry_times() == 3
}
