// The experiment, and the boxes that are drawn on it.
import router
import extra/undo
import ../charts/gesture { Drag }
import ../invented/experiment { Seed, invent, seed_after }
import ../rules/boxes { TimeBox, select }
import ../rules/link { read_boxes }
import ../rules/questions { Question }
import ../rules/samples { TimeCount, invented_sampling }
import ./results

pub data Query { seed: Seed, boxes: List<TimeBox> }

// A step to undo has the query that it led to, and any followed function that it let go of.
data Step { query: Query, let_go_of: Size? = none }

var current = Step { query: linked() else Query { seed: 1, boxes: Question.deep_drought.boxes() } }
var history = undo.History<Step>.new()
pub var drag: Drag? = none

// A drag doesn't change this until it ends, so it's one step to undo, and is easy to abandon.
pub live settled = @current.query

pub live seed = @settled.seed

pub live boxes = if @drag is some(drag) {
  drag.applied_to(@settled.boxes, @time_count)
} else {
  @settled.boxes
}

pub live study = invent(@seed)
pub live sampling = @study.sampling
pub live time_count: TimeCount = @sampling.times.size
pub live selected = select(@study.curves, @boxes)

// This waits for a drag to end, for lists that are too costly to redraw at each move.
pub live settled_selection = select(@study.curves, @settled.boxes)

pub live can_undo = @history.can_undo()
pub live can_redo = @history.can_redo()

// Returns the query that the page's address asks for.
pub fn linked() -> Query? {
  number = try (try router.query("experiment")).to_int()
  drawn = try read_boxes(try router.query("boxes"), invented_sampling.times.size)
  Query { seed: try Seed.of(number), boxes: drawn }
}

pub fn next_experiment() {
  change(Query { seed: seed_after(@seed), boxes: @settled.boxes })
}

pub fn set_boxes(take next: List<TimeBox>) { change(Query { seed: @seed, boxes: next }) }
pub fn add_box(box: TimeBox) { set_boxes(@boxes + [box]) }

// These boxes ask a new question, so the page goes back to following the best lead.
pub fn start_over(take next: List<TimeBox>) {
  change(Query { seed: @seed, boxes: next }, let_go_of: results.chosen)
  results.choose(none)
}

pub fn replace_box(index: Size, box: TimeBox) {
  var next = @boxes
  next[index] = box
  set_boxes(next)
}

pub fn remove_box(index: Size) { set_boxes(@boxes[..index] + @boxes[index + 1..]) }

pub fn show_drag(next: Drag) { @drag = next }
pub fn finish_drag() { set_boxes(@boxes) }
pub fn cancel_drag() { @drag = none }

pub fn undo_step() {
  cancel_drag()
  let_go_of = @current.let_go_of
  if @history.undo(edit @current) and let_go_of is not none { results.choose(let_go_of) }
}

pub fn redo_step() {
  cancel_drag()
  if @history.redo(edit @current) and @current.let_go_of is not none { results.choose(none) }
}

fn change(take next: Query, let_go_of: Size? = none) {
  cancel_drag()
  if next == @settled and let_go_of is none { return }
  @history.record(replace(edit @current, Step { query: next, let_go_of }))
}
