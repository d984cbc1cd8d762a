// The selected genes, to sort, search and pin.
import fields
import extra/data_table { column }
import ../rules/samples { Time }
import ../state/results
import ../state/selection
import ../state/showing
import ../state/tracing
import ../text/levels { level_text }

data GeneRow {
  id: Size,
  name: Text,
  locus: Text,
  strength: Int,
  peak: Int,
  time: Time,
  labels: Text,
}

GeneRow is fields.Fields

var shows_only_hits = false

pub view GeneTable() {
  live only_under: Size? = if @shows_only_hits { results.followed } else { none }
  live rows = genes_in_table(@only_under).map(row_of)
  live columns = [
    column(
      "name",
      "Gene",
      width: width_for(showing.study.background.map(gene => gene.name()), 110),
    ),
    column(
      "locus",
      "Locus",
      width: width_for(showing.study.background.map(gene => gene.locus), 110),
    ),
    column("strength", "Peak change", width: 130, searchable: false),
    column("time", "Peak at", width: width_for(showing.sampling.times, 100), searchable: false),
    column("labels", "Labels"),
  ]
  live table =
    data_table.table(@rows, row => row.locus, @columns, default_sort: "-strength", is_paged: false)

  <div class="row table-tools">
    <data_table.Search table={@table} label="Search these genes"/>
    if results.followed is some(function) {
      <label>
        <input type="checkbox" checked={edit @shows_only_hits}/>
        <span class="shortened">"Only {results.name_of(function)}"</span>
      </label>
    }
    <span id="gene-count" class="muted end">
      {(@table.total else 0).with_noun("gene", "genes")}
    </span>
  </div>
  <data_table.Table
    table={@table}
    label="Selected genes"
    empty="No genes are selected."
    cards={false}
    class="long-table"
  >
    view cell(row, field) {
      match field {
        "name" => <button
          class="link"
          aria-pressed={tracing.pinned == row.id}
          on.click={tracing.pin(row.id)}
        >
          {row.name}
        </button>
        "strength" => "{level_text(row.peak)}"
        "time" => "{showing.sampling.times[row.time]}"
        else => "{@table.cell_text(row, field)}"
      }
    }
  </data_table.Table>
}

// Her loci may be twice as long as the invented ones, and differ only at the end.
fn width_for(names: [Text], least: Int) -> Int {
  (10 * (names.map(name => name.char_count()).max() else 0) + 20).clamp(least, 280)
}

fn genes_in_table(only_under: Size?) -> List<Size> {
  function = only_under else return selection.settled_genes
  members = Set.of(showing.study.members[function])
  selection.settled_genes.filter(id => members.has(id))
}

fn row_of(id: Size) -> GeneRow {
  gene = showing.study.background[id]
  peak = gene.peak(showing.sampling)
  labels = gene.labels.map(label => results.name_of(label)).join(", ")
  GeneRow {
    id,
    name: gene.name(),
    locus: gene.locus,
    strength: peak.true_level.abs(),
    peak: peak.true_level,
    time: peak.time,
    labels,
  }
}
