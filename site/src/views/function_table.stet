// Every test that the correction counted, including those that the chart folds away or leaves out.
import fields
import extra/data_table { column }
import ../rules/chance { chance_text, q_text }
import ../rules/enrichment { Finding }
import ../rules/folding { outcome_of }
import ../state/results { name_of }
import ../state/showing

// Sorting by rank sorts by p and by q too.
data TestRow {
  rank: Size,
  name: Text,
  hits: Size,
  members: Size,
  expected: F64,
  p: Text,
  q: Text,
  outcome: Text,
}

TestRow is fields.Fields

pub view FunctionTable() {
  live rows =
    List.filled_by(results.findings.size, at => row_of(results.findings[at], rank: at + 1))
  live columns = [
    column("rank", "Rank", width: 80, searchable: false),
    column("name", "Function", also_shows: ["outcome"]),
    column("hits", "Selected", width: 104, searchable: false),
    column("members", "Active", width: 90, searchable: false),
    column("expected", "By chance", width: 116, searchable: false),
    column("p", "p", sortable: false, width: 96, numeric: true, searchable: false),
    column("q", "q", sortable: false, width: 96, numeric: true, searchable: false),
  ]
  live table =
    data_table.table(@rows, row => row.name, @columns, default_sort: "rank", is_paged: false)

  <div class="row table-tools">
    <data_table.Search table={@table} label="Search the tests"/>
    <span class="muted end">"All {@rows.size.with_commas()} count in the correction"</span>
  </div>
  <data_table.Table table={@table} label="Every test" cards={false} class="long-table">
    view cell(row, field) {
      function = (results.findings.get(row.rank - 1) else return).function
      match field {
        "name" => {
          <button
            class="link"
            aria-pressed={results.followed == function}
            on.click={results.choose(function)}
          >
            {row.name}
          </button>
          <small class="outcome">{row.outcome}</small>
        }
        "expected" => "{row.expected.to_fixed(1)}"
        else => "{@table.cell_text(row, field)}"
      }
    }
  </data_table.Table>
}

fn row_of(finding: Finding, rank: Size) -> TestRow {
  TestRow {
    rank,
    name: name_of(finding.function),
    hits: finding.hits.size,
    members: finding.draw.members,
    expected: finding.draw.expected_hits(),
    p: chance_text(finding.p),
    q: q_text(finding.q),
    outcome: outcome_of(finding, results.leads, showing.study.hierarchy),
  }
}
