// A dialog that explains the method, with this experiment's own numbers.
import widgets/dialog
import ../rules/gene { least_reads, least_samples }
import ../rules/study { least_members, most_members }
import ../state/query
import ../state/results

pub view Guide(on.close, children: view()) {
  <dialog.Dialog class="guide" aria-labelledby="guide-title" on.close={on.close()}>
    <h2 id="guide-title" tabindex="-1" autofocus>"How it works"</h2>
    <p>
      "An imaginary plant went twelve days without water, and was then watered again. Each curve is "
      "one gene's activity, where +1 is double day 0 and −1 is half. All of it is invented."
    </p>
    <Method/>
    <h3>"Something to hunt for"</h3>
    <p>
      "Each experiment hides two small responses that no starting point asks about. Look among the "
      "stray curves after rewatering."
    </p>
    <h3>"Keys"</h3>
    <p>
      "Tab to a box. The arrows move it, Shift and the arrows resize it, and Delete removes it. "
      "Tab to the chromosomes, and the left and right arrows, Home and End go along them."
    </p>
    children()
    <footer><button class="primary" on.click={on.close()}>"Close"</button></footer>
  </dialog.Dialog>
}

view Method() {
  <ol>
    <li>
      <b>"The charts stop at ±6, "</b>
      "and the boxes judge a curve as it's drawn. The table, the genes' download and the strongest "
      "hit go by the true level, which has no limit."
    </li>
    <li>
      <b>"Only active genes are compared. "</b>
      "{query.study.background.size.with_commas()} genes had at least {least_reads} reads in "
      "{least_samples} samples or more. Counting the {query.study.silent.size.with_commas()} silent "
      "ones, which could never be selected, would make ordinary leaf functions look special."
    </li>
    <li>
      <b>"A gene counts once. "</b>
      "It belongs under its own labels and every broader one, however many paths lead there."
    </li>
    <li>
      <b>"Each function gets a hypergeometric test. "</b>
      "Its p is the chance that a random selection of the same size would hold as many of its genes, "
      "or more. Every function with {least_members} to {most_members} active genes is tested."
    </li>
    <li>
      <b>"Every test is corrected for. "</b>
      "q is the Benjamini–Hochberg correction over all {results.findings.size} tests, shown or not. "
      "It can't correct for how many boxes you try, so treat a lead as a lead."
    </li>
    <li>
      <b>"Look-alike labels are folded last. "</b>
      "A label goes under a better one when they share {results.likeness}% of the selected genes that "
      "either has. That changes no q."
    </li>
  </ol>
}
