// A gene, as the experiment measured it.
import ./samples { Time, time_count }

// A gene is measurably active if it has this many reads, in at least this many samples.
pub const least_reads = 10
pub const least_samples = 2

// A level is the log2 of a gene's change since day 0, in hundredths, so 100 means "doubled". A
// true level has no limit. A Level is one on the charts, where the curves and the boxes stop at ±6.
pub const max_level = 600
pub type Level = Int where -max_level <= it <= max_level

pub type Reads = List<u32> where it.size == time_count
pub type TrueLevels = List<Int> where it.size == time_count
pub type Curve = List<Level> where it.size == time_count

pub data Peak { time: Time, true_level: Int }

pub data Gene {
  code: Text,
  symbol: Text? = none,
  chromosome: Size = 0,
  kilobase: Size = 0,
  reads: Reads,

  // These are the labels that it was given directly, without the broader ones that they lead to.
  labels: List<Size> = [],
}

pub fn Gene.name(self) -> Text { @symbol else @code }

pub fn Gene.is_active(self) -> Bool {
  claim result == (@reads.count(reads => reads >= 10) >= 2)

  @reads.count(reads => reads >= least_reads) >= least_samples
}

// Any figure that's written for a gene comes from these, and never from its curve.
pub fn Gene.true_levels(self) -> TrueLevels {
  @reads.map(reads => level_of(reads, baseline: @reads[0]))
}

// This is what the charts draw, and what the boxes judge.
pub fn Gene.curve(self) -> Curve {
  claim every time, level in @true_levels() {
    result[time] == if level > 600 { 600 } else if level < -600 { -600 } else { level }
  }

  @true_levels().map(level => level.clamp(-max_level, max_level))
}

pub fn Gene.peak(self) -> Peak {
  claim result.true_level == @true_levels()[result.time]
  claim every level in @true_levels() { level.abs() <= result.true_level.abs() }
  claim every earlier in 0..result.time { @true_levels()[earlier].abs() < result.true_level.abs() }

  levels = @true_levels()
  time = peak_of(levels)
  Peak { time, true_level: levels[time] }
}

// Returns the first time whose level is furthest from zero.
pub fn peak_of(levels: [Int]) -> Time {
  require levels.size == time_count

  var peak: Time = 0
  for time, level in levels {
    if level.abs() > levels[peak].abs() { peak = time }
  }

  peak
}

// One read is added to each side, so that a sample with no reads still has a level.
fn level_of(reads: u32, baseline: u32) -> Int {
  change = (F64(reads) + 1.0) / (F64(baseline) + 1.0)
  (change.log2() * 100.0).round().to_int_clamped()
}
