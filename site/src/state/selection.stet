// The boxes as they're drawn, even in the middle of a drag, and the genes that are selected.
import ../charts/gesture { Drag }
import ../rules/gene_list { select_listed }
import ./history
import ./showing

pub var drag: Drag? = none

pub live boxes = if @drag is some(drag) {
  drag.applied_to(history.settled.boxes, showing.time_count)
} else {
  history.settled.boxes
}

pub live list = history.settled.list

pub live genes = select_listed(showing.study.curves, @boxes, @list?.value)

// This waits for a drag to end, for lists that are too costly to redraw at each move.
pub live settled_genes = select_listed(showing.study.curves, history.settled.boxes, @list?.value)

pub fn show_drag(next: Drag) { @drag = next }
pub fn cancel_drag() { @drag = none }
