// The step that the page is at, and those that Undo and Redo lead to. Only state/steps changes it.
import extra/undo
import ./arrival
import ./query { Invented, Query, asked_by, first_example }

// A step has the query that it led to, and any chosen function that it let go of. `last_invented`
// is where "Invented experiment" goes from there.
pub data Step { query: Query, last_invented: Invented, let_go_of: Size? }

pub var current = step_to(asked_by(arrival.link) else first_example.query(), first_example, none)
var others = undo.History<Step>.new()

// A drag doesn't change this until it ends, so it's one step to undo, and is easy to abandon.
pub live settled = @current.query

pub live can_undo = @others.can_undo()
pub live can_redo = @others.can_redo()

// If the query is the same and no function was let go of, there's no step to undo.
pub fn record(next: Query, let_go_of: Size?) {
  if next == @settled and let_go_of is none { return }
  @others.record(replace(edit @current, step_to(next, @current.last_invented, let_go_of)))
}

// These return false if there's no step to go to.
pub fn go_back() -> Bool { @others.undo(edit @current) }
pub fn go_forward() -> Bool { @others.redo(edit @current) }

fn step_to(next: Query, invented_before: Invented, let_go_of: Size?) -> Step {
  last_invented = match next.experiment {
    :invented(seed) => Invented { seed, boxes: next.boxes }
    else => invented_before
  }

  Step { query: next, last_invented, let_go_of }
}
