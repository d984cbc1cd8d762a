import test_tabs
import ../page_helpers { downloaded_rows, open_page }
import ../plain_model {
  Analysis, active_genes, first_analysis, plain_outcome, rises_in_deep_drought,
}

with test_tabs

fn number(cell: Str) -> F64 { cell.to_float() else panic("{cell} isn't a number") }

test "the genes' file has each selected gene, with its place, its labels and its levels" {
  selected = active_genes().filter(rises_in_deep_drought)
  tab = open_page()
  rows = downloaded_rows(tab, "genes")[1..]
  expect tab.downloads()[0].name == "drought-1-genes.csv" and rows.size == selected.size
  for at, it in selected {
    expect rows[at][..4]
      == [it.gene.locus, it.gene.name(), "{it.place.chromosome + 1}", "{it.place.kilobase}"]
    expect rows[at][4] == it.labels.join("; ")
    expect rows[at][5..].map(cell => number(cell)) == it.true_levels
  }
}

test "the tests' file has every function that was tested, with the plain model's p, q and outcome" {
  percent = each(45, 70)
  Analysis { background, selected, tests, leads } = first_analysis(percent: percent)
  tab = open_page()
  tab.type("Overlap needed to fold", "{percent}")
  rows = downloaded_rows(tab, "tests")[1..]
  expect tab.downloads()[0].name == "drought-1-tests.csv" and rows.size == tests.size
  for plain in tests {
    row = rows.first_where(it => it[0] == plain.name) else panic("{plain.name} is missing")
    expect row[1..5] == ["{plain.hits}", "{plain.members}", "{selected.size}", "{background.size}"]
    expect number(row[5]).is_near(-plain.p.log10(), 0.00051)
    expect number(row[6]).is_near(-plain.q.log10(), 0.00051)
    expect (row[7] == "not significant") == (plain.q >= 0.05)
    expect row[7] == plain_outcome(plain.name, leads)
  }
}
