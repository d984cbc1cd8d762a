// The selected genes' levels as colors, in columns that line up with the time chart.
import browser
import ../charts/heat { bands_of, heat_order, rows_at }
import ../rules/gene { max_level }
import ../state/results
import ../state/selection
import ../state/showing
import ../state/tracing
import ./canvas { Canvas, Surface }
import ./curves { TimeAxis }
import ./inks { Ink }

live rows = heat_order(showing.study.curves, selection.genes, results.hits)

// The pointer goes by the pixels that were last painted.
var pixel_rows: Size = 0

pub view HeatMap() {
  <section class="panel slim heat" aria-label="Heat map">
    <header>
      <h2>"Heat map"</h2>
      <p class="readout">"The selected genes, with the followed function's on top"</p>
      <p class="key">"−6" <span class="ramp"></span> "+6"</p>
    </header>
    <div class="charted">
      <div class="gutter">
        if not @rows.is_empty() {
          <span
            id="marked-rows"
            style.height="{100.0 * F64(results.hits.size) / F64(@rows.size)}%"
          ></span>
        }
      </div>
      <div
        id="heat-map"
        role="presentation"
        on.pointermove={point(event)}
        on.pointerleave={tracing.point_at(none)}
        on.click={tracing.pin_clicked(gene_under(event))}
      >
        <Canvas
          shows={(showing.experiment, @rows)}
          role="img"
          aria-label="A heat map of {@rows.size.with_noun("gene", "genes")}"
          on.paint={paint(value)}
        />
        if tracing.traced is some(id) and @rows.find(id) is some(row) {
          <span class="traced-row" style.top="{100.0 * (F64(row) + 0.5) / F64(@rows.size)}%"></span>
        }
        if @rows.is_empty() { <p class="nothing">"No genes are selected."</p> }
      </div>
      <TimeAxis/>
    </div>
  </section>
}

// The named gene doesn't change while a button is down, so that a click can't slip onto another.
fn point(event: PointerEvent) {
  if event.pressure == 0.0 { tracing.point_at(gene_under(event)) }
}

// This is the row under the pointer, or else the nearest one whose colors are in the pixel there.
fn gene_under(event: PointerEvent) -> Size? {
  down = event.y / event.height
  pixel = (down * F64(@pixel_rows)).floor().to_int_clamped()
  if not (0 <= pixel < @pixel_rows) { return none }
  (start, end) = rows_at(pixel, @pixel_rows, @rows.size)
  @rows.get((down * F64(@rows.size)).floor().to_int_clamped(start, end - 1))
}

// Edges are rounded to whole pixels, or seams would show between the cells.
fn paint(surface: Surface) {
  @pixel_rows = surface.pixel_rows
  column = surface.width / F64(showing.time_count)
  pixel_height = surface.height / F64(@pixel_rows)
  for band in bands_of(showing.study.curves, @rows, @pixel_rows) {
    (top, bottom) = (F64(band.top) * pixel_height, F64(band.bottom) * pixel_height)
    for time, level in band.levels {
      (left, right) = ((F64(time) * column).round(), (F64(time + 1) * column).round())
      surface.pen.fill_style = color_of(level)
      surface.pen.fill_rect(left, top, right - left - 1.0, bottom - top)
    }
  }
}

fn color_of(level: Int) -> Text {
  ink = if level > 0 { Ink.up } else { Ink.down }
  ink.color(F64(level.abs()) / F64(max_level))
}
