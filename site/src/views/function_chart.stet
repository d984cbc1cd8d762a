// The ranked bars of the functions that are unusually common in the selection.
import icons { Icon }
import ../rules/chance { decades, q_text }
import ../rules/enrichment { Finding }
import ../rules/folding { Lead, least_likeness, likeness_step }
import ../rules/study { least_members, most_members }
import ../state/results { name_of }
import ../state/selection
import ../state/showing

// A selection of up to this many genes seldom gives a lead, wherever its boxes are.
const most_of_a_few = 29

pub view FunctionChart() {
  live significant = results.findings.count(finding => finding.is_significant())

  <section class="panel function-chart" aria-label="Unusually common functions">
    <header>
      <hgroup>
        <h2>"Unusually common functions"</h2>
        <p id="test-summary">
          "{@significant.with_commas()} of {results.findings.size.with_commas()} tested have q < 0.05"
          if @significant > results.leads.size {
            ", folded into {results.leads.size.with_noun("lead", "leads")}"
          }
        </p>
      </hgroup>
    </header>
    if results.leads.is_empty() {
      <p class="empty">{why_there_are_no_leads()}</p>
    } else {
      <div class="headings" aria-hidden="true">
        <span>"Bars: −log₁₀ q"</span>
        <span class="share">"Function's genes selected"</span>
        <span>"Excess"</span>
        <span>"q"</span>
      </div>
      <ol class="leads">
        for lead in results.leads key lead.finding.function { <LeadRow lead={lead}/> }
      </ol>
    }
    <Likeness/>
  </section>
}

fn why_there_are_no_leads() -> Text {
  // Which functions are tested doesn't depend on the selection, so no other one could help.
  if results.findings.is_empty() {
    return "Nothing was tested, since no function has {least_members} to {most_members} active genes. "
      + "Following a function still gives its counts."
  }

  // If all of a list is selected, widening a box can't help.
  if selection.list?.genes.size == selection.genes.size {
    why_the_list_has_no_leads()
  } else if selection.boxes.is_empty() {
    "With no boxes, every active gene is selected, so nothing can stand out. Draw a box on the chart."
  } else if selection.genes.is_empty() and selection.list is not none {
    "No listed gene's curve passes through every box. Widen one, or remove one."
  } else if selection.genes.is_empty() {
    "No curve passes through every box. Widen one, or remove one."
  } else if selection.genes.size <= most_of_a_few {
    "So few genes seldom give a lead. Widen a box, or remove one."
  } else {
    "Nothing here is more common than chance could explain. Try a box away from the flat middle."
  }
}

fn why_the_list_has_no_leads() -> Str {
  if selection.genes.size == showing.study.background.size {
    "The list has every active gene, so nothing can stand out. Try a shorter list."
  } else if selection.genes.size <= most_of_a_few {
    "So few genes seldom give a lead. Try a longer list."
  } else {
    "Nothing in this list is more common than chance could explain."
  }
}

view LeadRow(lead: Lead) {
  var is_open = false

  <li class="lead">
    <Bar finding={lead.finding}/>
    if not lead.folded.is_empty() {
      <button
        class="ghost small unfold"
        aria-label="{lead.folded.size.with_commas()} folded under {name_of(lead.finding.function)}"
        aria-expanded={@is_open}
        data-tip="Labels for nearly the same genes"
        on.click={@is_open = not @is_open}
      >
        "+{lead.folded.size.with_commas()}"
        <Icon name={icons.chevron_down}/>
      </button>
      if @is_open {
        <ul class="folded">
          for finding in lead.folded { <li><Bar finding={finding}/></li> }
        </ul>
      }
    }
  </li>
}

view Bar(finding: Finding) {
  // A weak result shouldn't fill the chart just because it's the best there is.
  longest = max(10.0, decades(results.findings.first()?.q else 0))

  <button
    class="plain finding"
    aria-pressed={results.followed == finding.function}
    on.click={results.choose(finding.function)}
  >
    <span class="name">{name_of(finding.function)}</span>
    <span class="hits">"{finding.hits.size} of {finding.draw.members}"</span>
    <span class="times">"{finding.enrichment().to_fixed(1)}×"</span>
    <span class="q">{q_text(finding.q)}</span>
    <span class="track">
      <span class="bar" style.width="{100.0 * decades(finding.q) / longest}%"></span>
    </span>
  </button>
}

view Likeness() {
  <label class="likeness">
    <span>"Fold labels that share " <b>"{results.likeness}%"</b> " of their selected genes"</span>
    <input
      type="range"
      aria-label="Overlap needed to fold"
      min={least_likeness}
      max="100"
      step={likeness_step}
      value={results.likeness}
      on.input={results.set_likeness(value)}
    />
  </label>
}
