// Where the selected genes lie along the chromosomes.
import ../charts/strip { Stretch, megabases, stretches_of }
import ../rules/genome { chromosomes }
import ../state/query
import ../state/results

// The readout names at most this many genes.
const most_names = 4

// This is the chromosome and the megabase that the pointer is on, or that the keys have reached.
var pointed: (Size, Size)? = none

live strip = stretches_of(query.study.background, query.selected)
live busiest: Stretch? = @strip.flatten().max_by(stretch => stretch.selected.size)
live tallest = max(5, @busiest?.selected.size else 0)

pub view ChromosomeStrip() {
  <section class="panel slim" aria-label="Chromosomes">
    <header>
      <h2>"Chromosomes"</h2>
      <p id="stretch" class="readout">
        if @pointed is some((chromosome, megabase)) {
          {description(@strip[chromosome][megabase])}
        } else if @busiest is some(stretch) and not stretch.selected.is_empty() {
          "The busiest stretch is {description(stretch)}"
        } else {
          "No genes are selected."
        }
      </p>
    </header>
    <div
      class="strip"
      role="group"
      tabindex="0"
      aria-label="Stretches of one megabase"
      aria-describedby="stretch"
      on.keydown={press_key(event)}
      on.blur={@pointed = none}
    >
      for index, stretches in @strip key index {
        <ChromosomeBars index={index} stretches={stretches}/>
      }
    </div>
  </section>
}

// The keys start from the stretch that the readout is describing.
fn press_key(event: KeyEvent) {
  if event.ctrl or event.meta or event.alt { return }
  places = @strip.flatten().map(position_of)
  current = if @pointed is none { @busiest.map(position_of) } else { @pointed }
  at = places.find_where(place => place == current) else panic("the readout is of some stretch")
  @pointed = match event.key {
    "ArrowLeft" => places[max(at - 1, 0)]
    "ArrowRight" => places[min(at + 1, places.size - 1)]
    "Home" => places[0]
    "End" => places[places.size - 1]
    else => return
  }

  event.prevent_default()
}

fn position_of(stretch: Stretch) -> (Size, Size) { (stretch.chromosome, stretch.megabase) }

view ChromosomeBars(index: Size, stretches: [Stretch]) {
  fn point(event: PointerEvent) {
    @pointed = (
      index,
      (event.x / event.width * F64(stretches.size)).floor().to_int_clamped(0, stretches.size - 1),
    )
  }

  centromere = 100.0 * megabases(chromosomes[index].centromere) / F64(stretches.size)

  <div class="chromosome" style.flex-grow={stretches.size}>
    <svg
      viewBox="0 0 {stretches.size} {@tallest}"
      preserveAspectRatio="none"
      role="img"
      aria-label="Chromosome {index + 1} has {stretches.sum(it => it.selected.size)} of the selected genes"
      on.pointerdown={point(event)}
      on.pointermove={point(event)}
      on.pointerleave={if not event.touch { @pointed = none }}
    >
      for stretch in stretches key stretch.megabase {
        if @pointed == (index, stretch.megabase) {
          <Bar class="pointed" at={stretch.megabase} count={@tallest}/>
        }
        <Bar class="selected" at={stretch.megabase} count={stretch.selected.size}/>
        <Bar
          class="marked"
          at={stretch.megabase}
          count={stretch.selected.count(id => results.marked.has(id))}
        />
      }
    </svg>
    <div class="arms"><span style.width="{centromere}%"></span><span></span></div>
    <span class="caption">"chr {index + 1}"</span>
  </div>
}

view Bar(at: Size, count: Int, ...rect) {
  if count > 0 {
    <rect x={F64(at) + 0.08} width="0.84" y={@tallest - count} height={count} .../>
  }
}

fn description(stretch: Stretch) -> Text {
  place = "chr {stretch.chromosome + 1}, {stretch.megabase}–{stretch.megabase + 1} Mb"
  counts = "{place}: {stretch.selected.size} of its {stretch.active} active genes"
  if stretch.selected.is_empty() { return counts }
  names = stretch.selected.first_items(most_names).map(id => query.study.background[id].name())
  more = if stretch.selected.size > most_names { "…" } else { "" }
  "{counts} ({names.join(", ")}{more})"
}
