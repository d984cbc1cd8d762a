// The experiment, the boxes that are drawn on it, and any list of its genes.
import extra/undo
import ../charts/gesture { Drag }
import ../invented/experiment { Seed, invent, seed_after }
import ../rules/boxes { TimeBox }
import ../rules/gene_list { GeneList, select_listed }
import ../rules/questions { Question }
import ../rules/samples { TimeCount, invented_sampling }
import ../rules/study { Study }
import ../text/link { Link }
import ./arrival
import ./opened { OpenedFiles }
import ./results

// An experiment of her own is known by its position in `opened.files`. It's `awaited` when a link
// has named one, until she gives its files.
pub type Experiment = invented(Seed) | own(Size) | awaited

// Every invented experiment has the same functions and times, and each of hers has its own.
pub type WhichHierarchy = invented | own(Size) | empty

pub fn Experiment.hierarchy(self) -> WhichHierarchy {
  match self {
    :invented(_) => :invented
    :own(number) => :own(number)
    :awaited => :empty
  }
}

// A list's ids only mean something in its own experiment, so it never goes on to another.
pub data Query { experiment: Experiment, boxes: List<TimeBox>, list: Frozen<GeneList>? = none }

// A step to undo has the query that it led to, and any followed function that it let go of.
// `last_invented` is where "Invented experiment" goes from there.
data Step { query: Query, last_invented: Invented, let_go_of: Size? = none }

// An invented experiment, and the boxes that it had.
pub data Invented { seed: Seed, boxes: List<TimeBox> }

pub fn Invented.query(self) -> Query { Query { experiment: :invented(@seed), boxes: @boxes } }

const first_example = Invented { seed: 1, boxes: Question.deep_drought.boxes() }

var current = step_to(asked_by(arrival.link) else first_example.query(), first_example, none)
var history = undo.History<Step>.new()
pub var drag: Drag? = none

// A drag doesn't change this until it ends, so it's one step to undo, and is easy to abandon.
pub live settled = @current.query

pub live experiment = @settled.experiment

// This is the invented experiment that's showing, or else the last that was.
pub live seed: Seed = @current.last_invented.seed

// This is what the address and the downloads call the experiment.
pub live short_name = if @experiment is :invented(number) { "{number}" } else { "own" }

pub live boxes = if @drag is some(drag) {
  drag.applied_to(@settled.boxes, @time_count)
} else {
  @settled.boxes
}

pub live list = @settled.list

pub live study = match @experiment {
  :invented(number) => invent(number)
  :own(number) => opened.files[number].study
  :awaited => Study.empty()
}

pub live sampling = @study.sampling
pub live time_count: TimeCount = @sampling.times.size
pub live selected = select_listed(@study.curves, @boxes, @list?.value)

// This waits for a drag to end, for lists that are too costly to redraw at each move.
pub live settled_selection = select_listed(@study.curves, @settled.boxes, @list?.value)

pub live can_undo = @history.can_undo()
pub live can_redo = @history.can_redo()

// Returns none if the link's experiment or its boxes are missing or damaged. The boxes of a link to
// her own experiment are read once it has its files.
pub fn asked_by(link: Link) -> Query? {
  if link.is_own() { return Query { experiment: :awaited, boxes: [] } }
  linked = try link.boxes_within(invented_sampling.times.size)
  Query { experiment: :invented(try link.seed()), boxes: linked }
}

pub fn next_experiment() {
  change(Query { experiment: :invented(seed_after(@seed)), boxes: @settled.boxes })
}

pub fn open_her_files(take files: OpenedFiles, take linked_boxes: List<TimeBox>) {
  ask_afresh(Query { experiment: :own(opened.keep(files)), boxes: linked_boxes })
}

pub fn return_to_invented() { ask_afresh(@current.last_invented.query()) }

pub fn set_boxes(take next: List<TimeBox>) { change(Query { ..@settled, boxes: next }) }
pub fn add_box(box: TimeBox) { set_boxes(@boxes + [box]) }

pub fn clear() { change(Query { experiment: @experiment, boxes: [] }) }

// A starting point narrows any list, but a search for lookalikes is among all the genes.
pub fn start_from(question: Question) { ask_afresh(Query { ..@settled, boxes: question.boxes() }) }

pub fn start_over(take next: List<TimeBox>) {
  ask_afresh(Query { experiment: @experiment, boxes: next })
}

pub fn use_list(take next: GeneList) {
  ask_afresh(Query { experiment: @experiment, boxes: [], list: Frozen.of(next) })
}

pub fn remove_list() { change(Query { ..@settled, list: none }) }

// This is a new question, so the page goes back to following the best lead.
fn ask_afresh(take next: Query) {
  change(next, let_go_of: results.chosen)
  results.choose(none)
}

pub fn replace_box(index: Size, box: TimeBox) {
  var next = @boxes
  next[index] = box
  set_boxes(next)
}

pub fn remove_box(index: Size) { set_boxes(@boxes[..index] + @boxes[index + 1..]) }

pub fn show_drag(next: Drag) { @drag = next }
pub fn finish_drag() { set_boxes(@boxes) }
pub fn cancel_drag() { @drag = none }

// A function's id means nothing in another hierarchy, so these let go of it when they cross to one.
pub fn undo_step() {
  cancel_drag()
  (let_go_of, before) = (@current.let_go_of, @experiment.hierarchy())
  if not @history.undo(edit @current) { return }
  if let_go_of is not none or @experiment.hierarchy() != before { results.choose(let_go_of) }
}

pub fn redo_step() {
  cancel_drag()
  before = @experiment.hierarchy()
  if not @history.redo(edit @current) { return }
  if @current.let_go_of is not none or @experiment.hierarchy() != before { results.choose(none) }
}

fn step_to(query: Query, invented_before: Invented, let_go_of: Size?) -> Step {
  last_invented = match query.experiment {
    :invented(number) => Invented { seed: number, boxes: query.boxes }
    else => invented_before
  }

  Step { query, last_invented, let_go_of }
}

fn change(take next: Query, let_go_of: Size? = none) {
  cancel_drag()
  if next == @settled and let_go_of is none { return }
  @history.record(replace(edit @current, step_to(next, @current.last_invented, let_go_of)))
}
