// The time chart, with a curve for every active gene.
import browser
import ../charts/scale { x_of, y_of }
import ../invented/design { has_invented_times }
import ../rules/ids { ids_below }
import ../state/results
import ../state/selection
import ../state/showing
import ./box_layer { BoxLayer }
import ./canvas { Canvas, Surface }
import ./inks { Ink }
import ./trace { ChartKey, Trace }

pub view TimeChart() {
  <div class="charted time-chart">
    <Phases/>
    <LevelAxis/>
    <div
      class="plot"
      class.has-missed={not results.missed.is_empty()}
      style.--dry-share="{100.0 * F64(showing.sampling.dry_times()) / F64(showing.time_count)}%"
    >
      <Canvas
        id="all-curves"
        shows={showing.experiment}
        aria-hidden="true"
        on.paint={paint_background(value)}
      />
      <Canvas
        id="selected-curves"
        shows={(showing.experiment, selection.genes, results.followed, results.shows_missed)}
        role="img"
        aria-label="The curves of {selection.genes.size.with_noun("selected gene", "selected genes")}"
        on.paint={paint_selection(value)}
      />
      <span class="unit">"log₂ change since {showing.sampling.times[0]}"</span>
      <ChartKey/>
      <Trace/>
      <BoxLayer/>
    </div>
    <TimeAxis/>
  </div>
}

view Phases() {
  dry = showing.sampling.dry_times()
  wet = showing.time_count - dry

  <div class="phases">
    if dry > 0 { <span class="dry" style.flex-grow={dry}>"Drought"</span> }
    if wet > 0 { <span class="wet" style.flex-grow={wet}>"Rewatered"</span> }
  </div>
}

view LevelAxis() {
  <div class="level-axis" aria-hidden="true">
    for tick in ["+6", "+4", "+2", "0", "−2", "−4", "−6"] { <span>{tick}</span> }
  </div>
}

// A character on the time axis is about 6 pixels wide. The axis has about 540 pixels in a small
// window, and 270 on a phone.
const chars_across_a_window = 90
const chars_across_a_phone = 45

pub view TimeAxis() {
  times = showing.sampling.times

  // The invented times are known to fit, if a phone hides every other one.
  has_other_times = not has_invented_times(showing.sampling)

  // This is about how many characters wide the axis has to be, for every name to lie flat.
  needed = times.size * (1 + (times.map(time => time.char_count()).max() else 0))

  <div
    class="time-axis"
    class.other-times={has_other_times}
    class.upright={has_other_times and needed > chars_across_a_window}
    class.upright-on-phone={has_other_times and needed > chars_across_a_phone}
    aria-hidden="true"
  >
    for time in times { <span>{time}</span> }
  </div>
}

fn paint_background(surface: Surface) {
  count = showing.study.curves.size
  paint_curves(surface, ids_below(count), Ink.background.color(max(0.09, opacity_for(count))), 0.8)
}

fn paint_selection(surface: Surface) {
  hits = selection.genes.filter(id => results.hits.has(id))
  others = selection.genes.filter(id => not results.hits.has(id))
  var hit_opacity = opacity_for(hits.size)
  if not results.missed.is_empty() {
    // A crowd of hits would otherwise be so faint that nothing fainter could be seen.
    hit_opacity = max(hit_opacity, 0.6)
    paint_missed(surface, most_opacity: 0.4 * hit_opacity)
  }

  paint_curves(surface, others, Ink.selected.color(opacity_for(others.size)), 1.0)

  // A line that's wider than a pixel takes ten times as long to paint, which tells in a large
  // crowd.
  thickness = if hits.size <= 5000 { 1.1 } else { 1.0 }
  paint_curves(surface, hits, Ink.marked.color(hit_opacity), thickness)
}

// These are faded all together, so that no number of them can build up to a solid color. That fades
// the whole surface, so they have to be painted first.
fn paint_missed(surface: Surface, most_opacity: F64) {
  pen = surface.pen
  pen.save()
  pen.set_line_dash([2.0, 3.0])
  paint_curves(surface, results.missed, Ink.marked.color(), 1.0)
  pen.global_composite_operation = :destination_in
  pen.fill_style = Ink.marked.color(most_opacity)
  pen.fill_rect(0, 0, surface.width, surface.height)
  pen.restore()
}

// A few curves should be solid, and a thousand should show where they're thickest.
fn opacity_for(count: Size) -> F64 { (5.0 / F64(count + 1).sqrt()).clamp(0.06, 0.9) }

// Each curve is stroked by itself, so that color builds up where they overlap.
fn paint_curves(surface: Surface, genes: [Size], color: Str, thickness: F64) {
  pen = surface.pen
  (curves, time_count) = (showing.study.curves, showing.time_count)
  pen.stroke_style = color
  pen.line_width = thickness
  for id in genes {
    pen.begin_path()
    for time, level in curves[id] {
      pen.line_to(x_of(time, time_count) * surface.width, y_of(level) * surface.height)
    }

    pen.stroke()
  }
}
