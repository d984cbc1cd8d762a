// A gene, as the experiment measured it.
import ./samples { sample_count }

// A gene is measurably active if it has this many reads, in at least this many samples.
pub const least_reads = 10
pub const least_samples = 2

// A level is the log2 of a gene's change since day 0, in hundredths, so 100 means "doubled".
pub const max_level = 600
pub type Level = Int where -max_level <= it <= max_level

pub type Reads = List<u32> where it.size == sample_count
pub type Curve = List<Level> where it.size == sample_count

pub data Gene {
  code: Text,
  symbol: Text? = none,
  chromosome: Size = 0,
  kilobase: Size = 0,
  reads: Reads,

  // These are the labels that it was given directly, without the broader ones that they lead to.
  labels: List<Size> = [],
}

pub fn Gene.name(self) -> Text { @symbol else @code }

pub fn Gene.is_active(self) -> Bool {
  claim result == (@reads.count(reads => reads >= 10) >= 2)

  @reads.count(reads => reads >= least_reads) >= least_samples
}

pub fn Gene.curve(self) -> Curve { @reads.map(reads => level_of(reads, baseline: @reads[0])) }

// One read is added to each side, so that a sample with no reads still has a level.
fn level_of(reads: u32, baseline: u32) -> Level {
  change = (F64(reads) + 1.0) / (F64(baseline) + 1.0)
  (change.log2() * 100.0).round().to_int_clamped(-max_level, max_level)
}
