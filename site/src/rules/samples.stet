// The times at which an experiment was sampled, and its samples.

pub const least_times = 3
pub const most_times = 24

pub type TimeCount = Int where least_times <= it <= most_times
pub type Times = List<Text> where least_times <= it.size <= most_times

// This is a position among an experiment's times. The first is the baseline.
pub type Time = Int where 0 <= it < most_times

// Samples with the same time are replicates. A sample's reads are divided by its depth.
pub data Sample { time: Time, depth: F64 = 1.0 }

pub data Sampling { times: Times, samples: List<Sample> }
  where samples.all(sample => sample.time < times.size)

// Returns how many times come before rewatering, which begins with the first that starts with "+".
pub fn Sampling.dry_times(self) -> Int {
  @times.find_where(name => name.starts_with("+")) else @times.size
}

test "rewatering begins with the first time that starts with a plus, if there is one" {
  expect Sampling { times: ["wet", "+1 d", "later"], samples: [] }.dry_times() == 1
  expect Sampling { times: ["wet", "dry", "dry+"], samples: [] }.dry_times() == 3
}
