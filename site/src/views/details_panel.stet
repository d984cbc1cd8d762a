// The lists below the charts.
import ./gene_table { GeneTable }

pub view DetailsPanel() {
  <section class="panel" aria-label="Details"><GeneTable/></section>
}
