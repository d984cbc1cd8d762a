// One gene's curve, drawn over the others, and the time chart's key.
import ../charts/scale { x_of, y_of }
import ../rules/gene { Curve, peak_of }
import ../state/results
import ../state/showing
import ../state/tracing

pub view Trace() {
  id = tracing.traced else return
  curve = showing.study.curves[id]
  peak = peak_of(curve)

  <svg viewBox="0 0 1 1" preserveAspectRatio="none" aria-hidden="true">
    <polyline class="halo" points={points_of(curve)}/>
    <polyline id="trace" points={points_of(curve)}/>
  </svg>
  <span
    id="trace-name"
    class="shortened"
    class.below={curve[peak] < 0}
    style.--across={100.0 * x_of(peak, curve.size).clamp(0.07, 0.93)}
    style.top="{100.0 * y_of(curve[peak])}%"
  >
    {showing.study.background[id].name()}
  </span>
}

fn points_of(curve: Curve) -> Text {
  List
    .filled_by(curve.size, at => "{x_of(at, curve.size).to_fixed(4)},{y_of(curve[at]).to_fixed(4)}")
    .join(" ")
}

pub view ChartKey() {
  <ul class="chart-key">
    <li class="background">"not selected"</li>
    <li class="selected">"selected"</li>
    if results.followed is some(function) {
      <li class="marked shortened">{results.name_of(function)}</li>
      if not results.missed.is_empty() {
        <li class="missed">"its genes that {results.what_misses}"</li>
      }
    }
  </ul>
}
