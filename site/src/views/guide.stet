// A dialog that explains the method, with this experiment's own numbers.
import widgets/dialog
import ../own/functions_file { most_functions }
import ../own/genes_file { most_chromosomes, most_genes, most_samples }
import ../rules/gene { least_reads, least_samples }
import ../rules/study { least_members, most_members }
import ../state/results
import ../state/showing
import ./pasted_list { most_named }

pub view Guide(on.close, children: view()) {
  <dialog.Dialog class="guide" aria-labelledby="guide-title" on.close={on.close()}>
    <h2 id="guide-title" tabindex="-1" autofocus>"How it works"</h2>
    <p>
      if showing.experiment is :invented(_) {
        "An imaginary plant went twelve days without water, and was then watered again. Each curve is "
        "one gene's activity, where +1 is double day 0 and −1 is half. All of it is invented."
      } else {
        "Each curve is the activity of one of your genes, where +1 is double your first time and −1 "
        "is half."
      }
    </p>

    // The method is told with the experiment's numbers, which a link doesn't have without its
    // files.
    if showing.experiment is not :awaited { <Method/> }
    if showing.experiment is :invented(_) {
      <h3>"Something to hunt for"</h3>
      <p>
        "Each experiment hides two small responses that no starting point asks about. Look among the "
        "stray curves after rewatering."
      </p>
    }
    <PastedLists/>
    <OwnData/>
    <h3>"Keys"</h3>
    <p>
      "Tab to a box. The arrows move it, Shift and the arrows resize it, and Delete removes it. "
      "Tab to the chromosomes, and the left and right arrows, Home and End go along them."
    </p>
    children()
    <footer><button class="primary" on.click={on.close()}>"Close"</button></footer>
  </dialog.Dialog>
}

view Method() {
  <ol>
    <li>
      <b>"The charts stop at ±6, "</b>
      "and the boxes judge a curve as it's drawn. The table, the genes' download and the strongest "
      "hit go by the true level, which has no limit."
    </li>
    <li>
      <b>"Only active genes are compared. "</b>
      "{showing.study.background.size.with_commas()} genes had at least {least_reads} reads in "
      "{least_samples} samples or more. Counting the {showing.study.silent.size.with_commas()} silent "
      "ones, which could never be selected, would make ordinary functions look special."
    </li>
    <li>
      <b>"A gene counts once. "</b>
      "It belongs under its own labels and every broader one, however many paths lead there."
    </li>
    <li>
      <b>"Each function gets a hypergeometric test. "</b>
      "Its p is the chance that a random selection of the same size would hold as many of its genes, "
      "or more. Every function with {least_members} to {most_members} active genes is tested."
    </li>
    <li>
      <b>"Every test is corrected for. "</b>
      "q is the Benjamini–Hochberg correction over all {results.findings.size.with_commas()} tests, "
      "shown or not. It can't correct for how many boxes or lists you try, so treat a lead as a lead."
    </li>
    <li>
      <b>"Look-alike labels are folded last. "</b>
      "A label goes under a better one when they share {results.likeness}% of the selected genes that "
      "either has. That changes no q."
    </li>
  </ol>
}

view PastedLists() {
  <h3>"A list of genes"</h3>
  <ul>
    <li>
      <b>"“Paste a list” selects genes by locus or name. "</b>
      "Spaces, tabs, commas and line ends separate the entries. So do semicolons, unless the piece "
      "that they're in is a gene's whole locus or name, as PIP2;1 may be. An entry matches every "
      "gene that has it as its locus or its name, ignoring capitals, and a repeated one counts once."
    </li>
    <li>
      <b>"A silent or unknown entry isn't used. "</b>
      "The page counts those, and names the first {most_named}. If it can use no entry, nothing "
      "changes."
    </li>
    <li>
      <b>"A list is tested like any other selection, "</b>
      "against all the active genes. Using one removes the boxes and any earlier list. Boxes and "
      "starting points then narrow it."
    </li>
    <li>
      <b>"A link or a reload leaves the list out. "</b>
      "Its own button removes it, and so do “Clear”, “Select genes that respond like this” and a "
      "change of experiment. Undo brings it back."
    </li>
  </ul>
}

view OwnData() {
  <h3>"Your own data"</h3>
  <ul>
    <li>
      <b>"Your files never leave the browser. "</b>
      "“Open your data” explains their form. A link or a reload asks for them again."
    </li>
    <li>
      <b>"The address has your boxes, "</b>
      "the function that you follow and the gene that you pin. Those reach whoever gets the link, and "
      "this page's host. Boxes can give away a gene's levels: after “Select genes that respond like "
      "this”, they're centered on its level at each time."
    </li>
    <li>
      <b>"They open whole or not at all. "</b>
      "A refusal changes nothing, and gives the first fault's file, line and value, or else says why. "
      "The limits are {most_genes.with_commas()} genes, {most_samples} samples, "
      "{most_functions.with_commas()} functions and {most_chromosomes} chromosomes."
    </li>
    <li>
      <b>"Reads are corrected for sequencing depth, "</b>
      "unless you untick that, which makes every depth 1. Take the genes with reads in every sample. "
      "A sample's depth is the median, over those, of the gene's reads there divided by its "
      "geometric mean across samples."
    </li>
    <li>
      <b>"Replicates are averaged, "</b>
      "after they're divided by depth. A level is then log₂ of (reads + 1) over (the first time's "
      "reads + 1). Whether a gene is active goes by its reads as given, with each replicate a sample."
    </li>
    <li>
      <b>"A gene with no position counts everywhere but on the strip. "</b>
      "A chromosome runs to its last gene."
    </li>
  </ul>
}
