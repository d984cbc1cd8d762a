// One gene: its place, its raw reads and its labels.
import icons { Icon }
import ../rules/gene { Gene, Reads }
import ../rules/genome { megabases }
import ../state/results
import ../state/selection
import ../state/showing
import ../state/steps
import ../state/tracing

// Until a gene is pinned, the card offers the followed function's strongest responder.
live strongest: Size? = selection.genes.filter(id => results.hits.has(id)).max_by(id => {
  showing.study.background[id].peak(showing.sampling).true_level.abs()
})

pub view GeneCard() {
  <section id="gene-card" class="panel" aria-label="One gene" tabindex="-1">
    if (tracing.pinned else @strongest) is some(id) {
      <Details id={id}/>
    } else {
      <p class="empty">
        "Click a curve, a row of the heat map or a gene's name to look at one gene."
      </p>
    }
  </section>
}

fn standing_of(id: Size) -> Text {
  if tracing.pinned is none {
    return "Strongest hit in {results.followed.map(results.name_of) else ""}"
  }

  if selection.genes.has(id) { "Selected gene" } else { "Not selected" }
}

view Details(id: Size) {
  gene = showing.study.background[id]

  <header>
    <hgroup>
      <p class="eyebrow">{standing_of(id)}</p>
      <h2>{gene.name()}</h2>
      <p id="locus">"{gene.locus}, {whereabouts(gene)}"</p>
    </hgroup>
    if tracing.pinned is not none {
      <button
        class="ghost icon small"
        aria-label="Unpin {gene.name()}"
        on.click={tracing.pin(none)}
      >
        <Icon name={icons.x}/>
      </button>
    }
  </header>
  <ReadBars reads={gene.reads}/>
  <div class="relatives">
    <span class="muted">
      if gene.labels.is_empty() { "Its function is unknown." } else { "Labeled" }
    </span>
    for label in gene.labels {
      <button class="link" on.click={results.choose(label)}>{results.name_of(label)}</button>
    }
  </div>
  <button class="primary" on.click={select_lookalikes(id)}>
    "Select genes that respond like this"
  </button>
}

fn whereabouts(gene: Gene) -> Text {
  place = gene.place else return "with no position"
  chromosome = showing.study.chromosomes[place.chromosome]
  "on {chromosome.title()} at {megabases(place.kilobase).to_fixed(2)} Mb"
}

view ReadBars(reads: Reads) {
  most = F64(reads.max() else 0)

  <h3 id="reads-title">"Reads in each sample"</h3>
  <ol aria-labelledby="reads-title">
    for sample, count in reads key sample {
      time = showing.sampling.samples[sample].time
      <li class.wet={time >= showing.sampling.dry_times()}>
        <span class="time">{showing.sampling.times[time]}</span>
        <span class="reads-bar" style.width="{100.0 * F64(count) / most}%"></span>
        <span class="reads">{Int(count).with_commas()}</span>
      </li>
    }
  </ol>
}

fn select_lookalikes(id: Size) {
  tracing.pin(id)
  steps.select_lookalikes(id)
  Window.scroll_into_view("selection-panel")
}
