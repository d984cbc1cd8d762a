// The evidence for the function that's being followed.
import ../rules/chance { chance_text, q_text }
import ../rules/enrichment { Finding }
import ../rules/study { least_members, most_members }
import ../rules/tally { Tally }
import ../state/results { name_of }
import ../state/showing
import ./chance_plot { ChancePlot }

pub view LeadCard() {
  <section id="lead-card" class="panel" aria-label="Followed function">
    if results.followed is some(function) {
      <header>
        <hgroup>
          <p class="eyebrow">
            if results.chosen is none { "Best lead" } else { "Following" }
          </p>
          <h2>{name_of(function)}</h2>
        </hgroup>
        if results.chosen is not none {
          <button class="ghost small" on.click={results.choose(none)}>"Back to best lead"</button>
        }
      </header>
      if results.tally is some(tally) { <Evidence tally={tally}/> }
      <Relatives title="Part of" functions={showing.study.hierarchy.labels[function].parents}/>
      <Relatives title="Includes" functions={showing.study.hierarchy.children(function)}/>
    } else {
      <p class="empty">"When a function stands out, the evidence for it appears here."</p>
    }
  </section>
}

view Evidence(tally: Tally) {
  (hits, draw) = (tally.hits.size, tally.draw)

  <p id="evidence">
    "It covers "
    <b>"{hits.with_commas()} of {draw.selected.with_commas()}"</b>
    " selected genes, and {draw.members.with_commas()} of all {draw.background.with_commas()} "
    "active ones. Chance would give about {draw.expected_hits().to_fixed(1).with_commas()}."
  </p>
  if results.findings.first_where(it => it.function == tally.function) is some(finding) {
    <Verdict finding={finding}/>
  } else {
    <p id="untested">
      "It isn't tested. "
      "Only functions with {least_members} to {most_members} active genes are tested."
    </p>
  }
  if hits < draw.members {
    <label>
      <input
        type="checkbox"
        checked={results.shows_missed}
        on.change={results.show_missed(checked)}
      />
      "Also draw the {(draw.members - hits).with_noun("gene", "genes")} that {results.what_misses}"
    </label>
  }
}

view Verdict(finding: Finding) {
  <ChancePlot draw={finding.draw} hits={finding.hits.size}/>
  <p id="verdict">
    <span class="badge" class.success={finding.is_significant()}>
      if finding.is_significant() { "Significant" } else { "Could be chance" }
    </span>
    " p = {chance_text(finding.p)}, and "
    <b>"q = {q_text(finding.q)}"</b>
    " after {results.findings.size.with_commas()} tests"
  </p>
}

view Relatives(title: Str, functions: [Size]) {
  if not functions.is_empty() {
    <div class="relatives" role="group" aria-label={title}>
      <span class="muted">{title}</span>
      for function in functions {
        <button class="link" on.click={results.choose(function)}>{name_of(function)}</button>
      }
    </div>
  }
}
