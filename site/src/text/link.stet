// What a link to the page holds, and how that's read and written.
import ../invented/experiment { Seed }
import ../rules/boxes { Fit, TimeBox }
import ../rules/folding { Likeness, usual_likeness }
import ../rules/gene { Level }
import ../rules/samples { Time, TimeCount }

// These are the parts of a link's query, as they're written. Any may be missing or damaged. A
// pasted list isn't among them.
pub type Link {
  // This is an invented experiment's number, or "own".
  pub readonly experiment: Text?,

  // These are written as in "4.6.250.560.through_10.11.-70.70.inside".
  pub readonly boxes: Text?,

  // This is "uncorrected" if she unticked the correction of her own experiment.
  pub readonly depth: Text?,

  // This is the name of the function that she chose to follow.
  pub readonly function: Text?,

  // This is the slider's percentage, if that isn't the usual one.
  pub readonly fold: Text?,

  // This is the pinned gene's locus.
  pub readonly gene: Text?,
}

// `part` looks up a name in the address's query.
pub fn Link.read(part: fn(Str) -> Text?) -> Link {
  Link {
    experiment: part("experiment"),
    boxes: part("boxes"),
    depth: part("depth"),
    function: part("function"),
    fold: part("fold"),
    gene: part("gene"),
  }
}

pub fn write_link(
  experiment: Str,
  boxes: [TimeBox],
  corrects_depth: Bool,
  function: Text?,
  likeness: Likeness,
  gene: Text?,
) -> Href {
  var href: Href = "?experiment={experiment}&boxes={write_boxes(boxes)}"
  if not corrects_depth { href = "{href}&depth=uncorrected" }
  if function is some(name) { href = "{href}&function={name}" }
  if likeness != usual_likeness { href = "{href}&fold={likeness}" }
  if gene is some(locus) { href = "{href}&gene={locus}" }
  href
}

pub fn Link.is_own(self) -> Bool { @experiment == "own" }

pub fn Link.seed(self) -> Seed? { Seed.of(try (try @experiment).to_int()) }

// Returns none if they're damaged or don't fit. Only a link to her own experiment may leave them
// out.
pub fn Link.boxes_within(self, time_count: TimeCount) -> List<TimeBox>? {
  claim if result is some(boxes) {
    every box in boxes { box.last < time_count }
  }

  if @is_own() and @boxes is none { return [] }
  read_boxes(try @boxes, time_count)
}

// Returns none if that part is damaged. It means nothing in a link to an invented experiment.
pub fn Link.corrects_depth(self) -> Bool? {
  if not @is_own() or @depth is none { return true }
  if @depth == "uncorrected" { false } else { none }
}

// Returns none if that part is damaged.
pub fn Link.likeness(self) -> Likeness? {
  text = @fold else return usual_likeness
  Likeness.of(try text.to_int())
}

fn write_boxes(boxes: [TimeBox]) -> Text {
  boxes.map(box => "{box.first}.{box.last}.{box.low}.{box.high}.{box.fit.name}").join("_")
}

// Returns none if any box is damaged or goes past the last time, since the rest would select other
// genes than were meant.
fn read_boxes(text: Str, time_count: TimeCount) -> List<TimeBox>? {
  claim if result is some(boxes) {
    every box in boxes { box.last < time_count }
  }

  var boxes = List<TimeBox>()
  if text.is_empty() { return boxes }
  for part in text.split('_') { boxes.push(try read_box(part, time_count)) }
  boxes
}

fn read_box(text: Str, time_count: TimeCount) -> TimeBox? {
  [a, b, c, d, fit] = text.split('.').list() else return none
  (first, last) = (try Time.of(try a.to_int()), try Time.of(try b.to_int()))
  (low, high) = (try Level.of(try c.to_int()), try Level.of(try d.to_int()))
  if first > last or last >= time_count or low > high { return none }
  TimeBox { first, last, low, high, fit: try Fit.from_name(fit) }
}
