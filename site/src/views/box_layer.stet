// The boxes on the time chart, and the drags that draw, move and resize them.
import ../charts/gesture { Drag, Grip, Handle, nudged }
import ../charts/nearest { nearest_curve }
import ../charts/scale { Spot, x_of, y_of }
import ../rules/boxes { TimeBox }
import ../rules/ids { ids_below }
import ../state/history
import ../state/selection
import ../state/showing
import ../state/steps
import ../state/tracing
import ../text/levels { box_text }

// A press becomes a drag once it has gone this many pixels, so that a click draws nothing.
const least_travel = 4.0

// A curve is pointed at from this many pixels away.
const reach = 6.0

data Press { pointer: Int, grip: Grip, from: Spot }

var press: Press? = none

// A box or a handle hears a press first, and notes here what was taken hold of.
var touched = Grip.new_box

// A drag's grip is a box's position in the list, so a press is dropped if the list is changed.
// It's also dropped if its drag is ended from elsewhere, or the next move would start that again.
task drop_stale_press {
  restart on history.settled, selection.drag is none

  if selection.drag is none { @press = none }
}

pub view BoxLayer() {
  <div
    id="box-layer"
    tabindex="-1"
    on.pointerdown={begin(event)}
    on.pointermove={
      if is_pressing(event) { follow(event) } else { tracing.point_at(gene_under(event)) }
    }
    on.pointerleave={tracing.point_at(none)}
    on.pointerup={if is_pressing(event) { finish(event) }}
    on.pointercancel={if is_pressing(event) { abandon() }}
    on.keydown.escape={abandon()}
  >
    for index, box in selection.boxes key index { <Outline index={index} box={box}/> }
  </div>
}

view Outline(index: Size, box: TimeBox) {
  <div
    class="box fit-{box.fit.name}"
    role="group"
    tabindex="0"
    aria-label="Box {index + 1}: {box_text(box, showing.sampling.times)}"
    aria-description="Arrows move it, Shift and arrows resize it, and Delete removes it."
    style.left="{100.0 * x_of(box.first, showing.time_count)}%"
    style.width="{100.0 * (x_of(box.last, showing.time_count) - x_of(box.first, showing.time_count))}%"
    style.top="{100.0 * y_of(box.high)}%"
    style.height="{100.0 * (y_of(box.low) - y_of(box.high))}%"
    style.z-index={layer_of(box)}
    on.pointerdown={if event.target_is_self { @touched = :whole(index) }}
    on.keydown={press_key(index, event)}
  >
    <span class="box-number">"{index + 1}"</span>
    for handle in Handle.all {
      <span
        class="handle at-{handle.name}"
        on.pointerdown={@touched = :handle(index, handle)}
      ></span>
    }
  </div>
}

// A smaller box lies over a larger one, so that it can still be held when it's inside that one.
fn layer_of(box: TimeBox) -> Int { -(box.last - box.first + 1) * (box.high - box.low + 1) }

fn spot_of(event: PointerEvent) -> Spot {
  Spot { x: event.x / event.width, y: event.y / event.height }
}

fn is_pressing(event: PointerEvent) -> Bool { @press?.pointer == event.id }

// A second finger is ignored while the first is dragging.
fn begin(event: PointerEvent) {
  grip = replace(edit @touched, :new_box)
  if event.button != 0 or selection.drag is not none { return }
  @press = Press { pointer: event.id, grip, from: spot_of(event) }

  // A gene that a resting mouse is naming isn't the one that a finger means.
  if event.touch { tracing.point_at(none) }
}

fn follow(event: PointerEvent) {
  held = @press else return
  to = spot_of(event)
  travel = ((to.x - held.from.x) * event.width).hypot((to.y - held.from.y) * event.height)
  if selection.drag is none and travel < least_travel { return }
  selection.show_drag(Drag { grip: held.grip, from: held.from, to })
}

// A click that didn't become a drag pins the gene that's there.
fn finish(event: PointerEvent) {
  @press = none
  if selection.drag is none { tracing.pin_clicked(gene_under(event)) } else { steps.finish_drag() }
  tracing.point_at(none)
}

// Selected curves are painted on top, so they're preferred.
fn gene_under(event: PointerEvent) -> Size? {
  curves = showing.study.curves
  nearest_curve(curves, selection.genes, spot_of(event), reach / event.height)
    else nearest_curve(curves, ids_below(curves.size), spot_of(event), reach / event.height)
}

fn abandon() {
  @press = none
  selection.cancel_drag()
}

fn press_key(index: Size, event: KeyEvent) {
  if @press is not none or event.ctrl or event.meta or event.alt { return }
  if event.key is "Delete" | "Backspace" {
    steps.remove_box(index)
  } else {
    box = nudged(selection.boxes[index], event.key, event.shift, showing.time_count - 1) else return
    steps.replace_box(index, box)
  }

  event.prevent_default()
}
