// What the page is asked to show: an experiment, the boxes on it, and any list of its genes.
import ../invented/design { invented_sampling }
import ../invented/experiment { Seed }
import ../invented/starting_points { StartingPoint }
import ../rules/boxes { TimeBox }
import ../rules/gene_list { GeneList }
import ../text/link { Link }

// An experiment of her own is known by its position in `opened.files`. It's `awaited` when a link
// has named one, until she gives its files.
pub type Experiment = invented(Seed) | own(Size) | awaited

// Every invented experiment has the same functions and times, and each of hers has its own.
pub type WhichHierarchy = invented | own(Size) | empty

pub fn Experiment.hierarchy(self) -> WhichHierarchy {
  match self {
    :invented(_) => :invented
    :own(number) => :own(number)
    :awaited => :empty
  }
}

// A list's ids only mean something in its own experiment, so it never goes on to another.
pub data Query { experiment: Experiment, boxes: List<TimeBox>, list: Frozen<GeneList>? = none }

// An invented experiment, and the boxes that it had.
pub data Invented { seed: Seed, boxes: List<TimeBox> }

pub fn Invented.query(self) -> Query { Query { experiment: :invented(@seed), boxes: @boxes } }

pub const first_example = Invented { seed: 1, boxes: StartingPoint.deep_drought.boxes() }

// Returns none if the link's experiment or its boxes are missing or damaged. The boxes of a link to
// her own experiment are read once it has its files.
pub fn asked_by(link: Link) -> Query? {
  if link.is_own() { return Query { experiment: :awaited, boxes: [] } }
  linked = try link.boxes_within(invented_sampling.times.size)
  Query { experiment: :invented(try link.seed()), boxes: linked }
}
