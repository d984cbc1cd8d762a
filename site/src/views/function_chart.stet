// The ranked bars of the functions that are unusually common in the selection.
import icons { Icon }
import ../rules/chance { decades, q_text }
import ../rules/enrichment { Finding }
import ../rules/folding { Lead, least_likeness, likeness_step }
import ../state/results { name_of }
import ../state/selection
import ../state/showing
import ../text/advice { Situation }

pub view FunctionChart() {
  live significant = results.findings.count(finding => finding.is_significant())

  <section class="panel function-chart" aria-label="Unusually common functions">
    <header>
      <hgroup>
        <h2>"Unusually common functions"</h2>
        <p id="test-summary">
          "{@significant.with_commas()} of {results.findings.size.with_commas()} tested have q < 0.05"
          if @significant > results.leads.size {
            ", folded into {results.leads.size.with_noun("lead", "leads")}"
          }
        </p>
      </hgroup>
    </header>
    if results.leads.is_empty() {
      <p class="empty">{situation().advice()}</p>
    } else {
      <div class="headings" aria-hidden="true">
        <span>"Bars: −log₁₀ q"</span>
        <span class="share">"Function's genes selected"</span>
        <span>"Excess"</span>
        <span>"q"</span>
      </div>
      <ol class="leads">
        for lead in results.leads key lead.finding.function { <LeadRow lead={lead}/> }
      </ol>
    }
    <Likeness/>
  </section>
}

fn situation() -> Situation {
  Situation {
    tests: results.findings.size,
    active: showing.study.background.size,
    selected: selection.genes.size,
    listed: selection.list?.genes.size,
    has_boxes: not selection.boxes.is_empty(),
  }
}

view LeadRow(lead: Lead) {
  var is_open = false

  <li class="lead">
    <Bar finding={lead.finding}/>
    if not lead.folded.is_empty() {
      <button
        class="ghost small unfold"
        aria-label="{lead.folded.size.with_commas()} folded under {name_of(lead.finding.function)}"
        aria-expanded={@is_open}
        data-tip="Labels for nearly the same genes"
        on.click={@is_open = not @is_open}
      >
        "+{lead.folded.size.with_commas()}"
        <Icon name={icons.chevron_down}/>
      </button>
      if @is_open {
        <ul class="folded">
          for finding in lead.folded { <li><Bar finding={finding}/></li> }
        </ul>
      }
    }
  </li>
}

view Bar(finding: Finding) {
  // A weak result shouldn't fill the chart just because it's the best there is.
  longest = max(10.0, decades(results.findings.first()?.q else 0))

  <button
    class="plain finding"
    aria-pressed={results.followed == finding.function}
    on.click={results.choose(finding.function)}
  >
    <span class="name">{name_of(finding.function)}</span>
    <span class="hits">"{finding.hits.size} of {finding.draw.members}"</span>
    <span class="times">"{finding.enrichment().to_fixed(1)}×"</span>
    <span class="q">{q_text(finding.q)}</span>
    <span class="track">
      <span class="bar" style.width="{100.0 * decades(finding.q) / longest}%"></span>
    </span>
  </button>
}

view Likeness() {
  <label class="likeness">
    <span>"Fold labels that share " <b>"{results.likeness}%"</b> " of their selected genes"</span>
    <input
      type="range"
      aria-label="Overlap needed to fold"
      min={least_likeness}
      max="100"
      step={likeness_step}
      value={results.likeness}
      on.input={results.set_likeness(value)}
    />
  </label>
}
