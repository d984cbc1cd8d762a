// Each thing that she can do that's a step for Undo, and what it does to the list and the function.
import ../invented/experiment { seed_after }
import ../rules/boxes { TimeBox }
import ../rules/gene_list { GeneList }
import ../rules/lookalikes { boxes_around }
import ../invented/starting_points { StartingPoint }
import ./history
import ./opened { OpenedFiles }
import ./query { Query }
import ./results
import ./selection
import ./showing

pub fn add_box(box: TimeBox) { set_boxes(selection.boxes + [box]) }

pub fn replace_box(index: Size, box: TimeBox) {
  var next = selection.boxes
  next[index] = box
  set_boxes(next)
}

pub fn remove_box(index: Size) {
  set_boxes(selection.boxes[..index] + selection.boxes[index + 1..])
}

pub fn finish_drag() { set_boxes(selection.boxes) }

fn set_boxes(take next: List<TimeBox>) { step_keeping_function(with_same_list(next)) }

pub fn remove_list() { step_keeping_function(with_no_list(history.settled.boxes)) }
pub fn clear_boxes_and_list() { step_keeping_function(with_no_list([])) }

pub fn next_experiment() {
  next = Query { experiment: :invented(seed_after(showing.seed)), boxes: history.settled.boxes }
  step_keeping_function(next)
}

pub fn use_starting_point(point: StartingPoint) { step_letting_go(with_same_list(point.boxes())) }

pub fn select_lookalikes(id: Size) {
  step_letting_go(with_no_list(boxes_around(showing.study.curves[id])))
}

pub fn use_list(take next: GeneList) {
  step_letting_go(Query { experiment: showing.experiment, boxes: [], list: Frozen.of(next) })
}

pub fn open_her_files(take files: OpenedFiles, take linked_boxes: List<TimeBox>) {
  step_letting_go(Query { experiment: :own(opened.keep(files)), boxes: linked_boxes })
}

pub fn return_to_invented() { step_letting_go(history.current.last_invented.query()) }

// A function's id means nothing in another hierarchy, so these let go of it when they cross to one.
pub fn undo_step() {
  selection.cancel_drag()
  (let_go_of, before) = (history.current.let_go_of, showing.experiment.hierarchy())
  if not history.go_back() { return }
  if let_go_of is not none or showing.experiment.hierarchy() != before { results.choose(let_go_of) }
}

pub fn redo_step() {
  selection.cancel_drag()
  before = showing.experiment.hierarchy()
  if not history.go_forward() { return }
  if history.current.let_go_of is not none or showing.experiment.hierarchy() != before {
    results.choose(none)
  }
}

fn with_same_list(take next: List<TimeBox>) -> Query { Query { ..history.settled, boxes: next } }

fn with_no_list(take next: List<TimeBox>) -> Query {
  Query { experiment: showing.experiment, boxes: next }
}

fn step_keeping_function(next: Query) {
  selection.cancel_drag()
  history.record(next, none)
}

// She's asking something new, so the page lets go of any chosen function, and follows the best
// lead.
fn step_letting_go(next: Query) {
  selection.cancel_drag()
  history.record(next, results.chosen)
  results.choose(none)
}
