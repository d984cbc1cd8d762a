// A gene, as the experiment measured it.
import ./genome { Place }
import ./samples { Sampling, Time, least_times, most_times }

// A gene is measurably active if it has this many reads, in at least this many samples.
pub const least_reads = 10
pub const least_samples = 2

// A level is the log2 of a gene's change since the baseline, in hundredths, so 100 means "doubled".
// A true level has no limit. A Level is one on the charts, where the curves and boxes stop at ±6.
pub const max_level = 600
pub type Level = Int where -max_level <= it <= max_level

// A gene has reads for each sample, and a level for each time.
pub type Reads = List<u32>
pub type TrueLevels = List<Int> where least_times <= it.size <= most_times
pub type Curve = List<Level> where least_times <= it.size <= most_times

pub data Peak { time: Time, true_level: Int }

pub data Gene {
  locus: Text,
  symbol: Text? = none,
  place: Place? = none,
  reads: Reads,

  // These are the labels that it was given directly, without the broader ones that they lead to.
  labels: List<Size> = [],
}

pub fn Gene.name(self) -> Text { @symbol else @locus }

pub fn Gene.is_active(self) -> Bool {
  claim result == (@reads.count(reads => reads >= 10) >= 2)

  @reads.count(reads => reads >= least_reads) >= least_samples
}

// Any figure that's written for a gene comes from these, and never from its curve.
pub fn Gene.true_levels(self, sampling: Sampling) -> TrueLevels {
  require @reads.size == sampling.samples.size
  claim result.size == sampling.times.size

  means = mean_reads(@reads, sampling)
  means.map(mean => level_of(mean, baseline: means[0]))
}

// This is what the charts draw, and what the boxes judge.
pub fn Gene.curve(self, sampling: Sampling) -> Curve {
  require @reads.size == sampling.samples.size
  claim every time, level in @true_levels(sampling) {
    result[time] == if level > 600 { 600 } else if level < -600 { -600 } else { level }
  }

  @true_levels(sampling).map(level => level.clamp(-max_level, max_level))
}

pub fn Gene.peak(self, sampling: Sampling) -> Peak {
  require @reads.size == sampling.samples.size
  claim result.true_level == @true_levels(sampling)[result.time]
  claim every level in @true_levels(sampling) { level.abs() <= result.true_level.abs() }
  claim every earlier in 0..result.time {
    @true_levels(sampling)[earlier].abs() < result.true_level.abs()
  }

  levels = @true_levels(sampling)
  time = peak_of(levels)
  Peak { time, true_level: levels[time] }
}

// Returns the first time whose level is furthest from zero.
pub fn peak_of(levels: [Int]) -> Time {
  require least_times <= levels.size <= most_times

  var peak: Time = 0
  for time, level in levels {
    if level.abs() > levels[peak].abs() { peak = time }
  }

  peak
}

// Divides each sample's reads by its depth, and averages each time's replicates.
fn mean_reads(reads: [u32], sampling: Sampling) -> List<F64> {
  require reads.size == sampling.samples.size
  claim result.size == sampling.times.size
  claim never panics
  claim terminates

  var totals = List.filled(sampling.times.size, 0.0), counts = List.filled(sampling.times.size, 0.0)
  for at, sample in sampling.samples {
    totals[sample.time] += F64(reads[at]) / sample.depth
    counts[sample.time] += 1.0
  }

  List.filled_by(sampling.times.size, time => totals[time] / counts[time])
}

// One read is added to each side, so that a time with no reads still has a level.
fn level_of(reads: F64, baseline: F64) -> Int {
  change = (reads + 1.0) / (baseline + 1.0)
  (change.log2() * 100.0).round().to_int_clamped()
}
