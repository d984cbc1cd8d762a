// The times and the chromosomes that every invented experiment has.
import ../rules/genome { Chromosome }
import ../rules/samples { Sample, Sampling }

// An invented experiment has one sample at each of these times. Watering stops on day 0, and starts
// again just after the sample on day 12.
pub const invented_sampling = Sampling {
  times: [
    "day 0", "day 2", "day 4", "day 6", "day 8", "day 10", "day 12",
    "+1 h", "+6 h", "+1 d", "+2 d", "+4 d",
  ],
  samples: List.filled_by(12, time => Sample { time }),
}

expect invented_sampling.dry_times() == 7

// The starting points were made for these times, and mean nothing at others.
pub fn has_invented_times(sampling: Sampling) -> Bool { sampling.times == invented_sampling.times }

pub const invented_chromosomes: List<Chromosome> = [
  Chromosome { name: "1", length: 30_000, centromere: 15_000 },
  Chromosome { name: "2", length: 20_000, centromere: 4000 },
  Chromosome { name: "3", length: 24_000, centromere: 13_500 },
  Chromosome { name: "4", length: 18_000, centromere: 4500 },
  Chromosome { name: "5", length: 27_000, centromere: 12_000 },
]
