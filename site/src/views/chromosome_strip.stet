// Where the selected genes lie along the chromosomes.
import ../charts/strip { Stretch, megabases_per_stretch, stretches_of }
import ../rules/genome { megabases }
import ../state/results
import ../state/selection
import ../state/showing

// The readout names at most this many genes.
const most_names = 4

// With more chromosomes than this, their names are set upright.
const most_level_names = 10

// This is the chromosome and the stretch that the pointer is on, or that the keys have reached.
var pointed: (Size, Size)? = none

live stretch_size = megabases_per_stretch(showing.study.chromosomes)
live strip = stretches_of(showing.study.chromosomes, showing.study.background, selection.genes)
live busiest: Stretch? = @strip.flatten().max_by(stretch => stretch.selected.size)
live left_off = selection.genes.size - @strip.flatten().sum(stretch => stretch.selected.size)

// An Undo may bring other chromosomes while the keys are on the strip.
live pointed_stretch: Stretch? = @strip.flatten().first_where(it => position_of(it) == @pointed)
live tallest = max(5, @busiest?.selected.size else 0)

pub view ChromosomeStrip() {
  <section class="panel slim" aria-label="Chromosomes">
    <header>
      <h2>"Chromosomes"</h2>
      <p id="stretch" class="readout">
        if @pointed_stretch is some(stretch) {
          {description(stretch)}
        } else if @busiest is some(stretch) and not stretch.selected.is_empty() {
          "The busiest stretch is {description(stretch)}"
        } else if selection.genes.is_empty() {
          "No genes are selected."
        }
      </p>
      if @left_off > 0 {
        <p id="left-off" class="key">
          "Leaves off {@left_off.with_noun("selected gene", "selected genes")} with no position"
        </p>
      }
    </header>
    <div
      class="strip"
      class.crowded={@strip.size > most_level_names}
      role="group"
      tabindex="0"
      aria-label={
        if @stretch_size == 1 {
          "Stretches of one megabase"
        } else {
          "Stretches of {@stretch_size} megabases"
        }
      }
      aria-describedby="stretch"
      on.keydown={press_key(event)}
      on.blur={@pointed = none}
    >
      for index, stretches in @strip key index {
        <ChromosomeBars index={index} stretches={stretches}/>
      }
    </div>
  </section>
}

// The keys start from the stretch that the readout is describing.
fn press_key(event: KeyEvent) {
  if event.ctrl or event.meta or event.alt { return }
  places = @strip.flatten().map(position_of)
  current = position_of(@pointed_stretch else @busiest else return)
  at = places.find_where(place => place == current) else panic("the readout is of some stretch")
  @pointed = match event.key {
    "ArrowLeft" => places[max(at - 1, 0)]
    "ArrowRight" => places[min(at + 1, places.size - 1)]
    "Home" => places[0]
    "End" => places[places.size - 1]
    else => return
  }

  event.prevent_default()
}

fn position_of(stretch: Stretch) -> (Size, Size) { (stretch.chromosome, stretch.number) }

view ChromosomeBars(index: Size, stretches: [Stretch]) {
  fn point(event: PointerEvent) {
    @pointed = (
      index,
      (event.x / event.width * F64(stretches.size)).floor().to_int_clamped(0, stretches.size - 1),
    )
  }

  chromosome = showing.study.chromosomes[index]

  // It may end partway through its last stretch. One with a single stretch is as wide as its bar.
  share = megabases(chromosome.length) / F64(stretches.size * @stretch_size)

  <div class="chromosome" style.flex-grow={stretches.size}>
    <svg
      viewBox="0 0 {stretches.size} {@tallest}"
      preserveAspectRatio="none"
      role="img"
      aria-label="Chromosome {chromosome.name} has {stretches.sum(it => it.selected.size)} of the selected genes"
      on.pointerdown={point(event)}
      on.pointermove={point(event)}
      on.pointerleave={if not event.touch { @pointed = none }}
    >
      for stretch in stretches key stretch.number {
        if @pointed == (index, stretch.number) {
          <Bar class="pointed" at={stretch.number} count={@tallest}/>
        }
        <Bar class="selected" at={stretch.number} count={stretch.selected.size}/>
        <Bar
          class="marked"
          at={stretch.number}
          count={stretch.selected.count(id => results.hits.has(id))}
        />
      }
    </svg>
    <div class="arms" style.width="{if stretches.size == 1 { 100.0 } else { 100.0 * share }}%">
      if chromosome.centromere is some(centromere) {
        <span style.width="{100.0 * F64(centromere) / F64(chromosome.length)}%"></span>
      }
      <span></span>
    </div>
    <span class="caption">{chromosome.title()}</span>
  </div>
}

view Bar(at: Size, count: Int, ...rect) {
  if count > 0 {
    <rect x={F64(at) + 0.08} width="0.84" y={@tallest - count} height={count} .../>
  }
}

fn description(stretch: Stretch) -> Text {
  chromosome = showing.study.chromosomes[stretch.chromosome]
  place = "{chromosome.title()}, {stretch.start}–{stretch.end} Mb"
  counts = "{place}: {stretch.selected.size} of its {stretch.active} active genes"
  if stretch.selected.is_empty() { return counts }
  names = stretch.selected.first_items(most_names).map(id => showing.study.background[id].name())
  more = if stretch.selected.size > most_names { "…" } else { "" }
  "{counts} ({names.join(", ")}{more})"
}
