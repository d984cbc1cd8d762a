// The buttons that download the results as CSV.
import browser
import icons { Icon }
import ../text/sheets { genes_sheet, tests_sheet }
import ../state/results
import ../state/selection
import ../state/showing

pub view Downloads() {
  <div class="row downloads">
    <button
      class="ghost small"
      aria-label="Download the genes"
      disabled={selection.genes.is_empty()}
      on.click={download("genes", genes_sheet(showing.study, selection.genes))}
    >
      <Icon name={icons.download}/>
      "Genes"
    </button>
    <button
      class="ghost small"
      aria-label="Download the tests"
      on.click={download("tests", tests_sheet(showing.study, results.findings, results.leads))}
    >
      <Icon name={icons.download}/>
      "Tests"
    </button>
  </div>
}

fn download(what: Str, sheet: Str) {
  Files.download(File([sheet], "drought-{showing.short_name}-{what}.csv"))
}
