// The figures that are written for a gene go past ±6, where the charts stop.
import test_tabs { BrowserTab, css }
import ./invented/design { invented_sampling }
import ./page_helpers { downloaded_rows, follow, open_page, selected_count }
import ./plain_model { PlainGene, active_genes }

with test_tabs

// Returns the name, the peak and its time, for each of the table's first rows.
fn top_rows(tab: BrowserTab, count: Size) -> List<Text> {
  cells = tab.texts(css("tbody td"))
  List.filled_by(count, row => "{cells[5 * row]} {cells[5 * row + 2]} {cells[5 * row + 3]}")
}

// Each row has a gene's name, and then its twelve levels.
fn downloaded_levels(tab: BrowserTab) -> Map<Text, List<Text>> {
  Map.of(downloaded_rows(tab, "genes")[1..], row => (row[1], row[5..].list()))
}

test "a gene that falls from 128 reads to none is given as −7, and is ranked first" {
  tab = open_page("/?experiment=3&boxes=")
  expect top_rows(tab, 5) == [
    "APR1 −7.0 day 10", "GOX7 −6.5 +1 h", "GOX3 −6.3 day 12", "LHC9 −6.2 day 12",
    "ABAH3 −6.0 day 12",
  ]
  expect downloaded_levels(tab).get("APR1")?.get(5) == "-7.01"
}

test "the strongest hit is the one that goes furthest past the chart's edge" {
  tab = open_page("/?experiment=3&boxes=")
  follow(tab, "photorespiration")
  expect tab.texts(css("#gene-card .eyebrow, #gene-card h2"))
    == ["Strongest hit in photorespiration", "GOX7"]
}

test "a gene that's past +6 twice peaks at the higher, and is still selected as it's drawn" {
  tab = open_page("/?experiment=36&boxes=5.6.500.600.inside")
  expect selected_count(tab) == "1" and top_rows(tab, 1) == ["PCS8 +6.1 day 12"]
  levels = downloaded_levels(tab).get("PCS8") else panic("it's selected")
  expect levels[5..7] == ["6.02", "6.09"]

  tab.click("PCS8")
  points = (tab.attribute(css("#trace"), "points") else "").words().list()
  expect points[5..7] == ["0.4583,0.0000", "0.5417,0.0000"]
}

fn plain_row(it: PlainGene) -> Text {
  time = it.true_levels.find_where(level => level.abs() == F64(it.strength()) / 100.0)
    else panic("it's one of them")
  sign = if it.true_levels[time] < 0.0 { "−" } else { "+" }
  tenths = (it.strength() + 5) / 10
  "{it.gene.name()} {sign}{tenths / 10}.{tenths % 10} {invented_sampling.times[time]}"
}

// Experiment 39 has seven genes that reach ±6, and 84 has two that reach it more than once.
test "the table, the download and the card all go by the levels that the reads give" {
  set_time_limit(2m)
  seed = each(3, 36, 39, 84)
  genes = active_genes(seed: seed).sorted_by(it => -it.strength())
  tab = open_page("/?experiment={seed}&boxes=")
  expect top_rows(tab, 10) == genes[..10].map(plain_row)

  written = downloaded_levels(tab)
  expect written.size == genes.size
  for it in genes {
    expect written.get(it.gene.name())?.filter_map(cell => cell.to_float()) == it.true_levels
  }

  for name in Set.of(genes.filter(it => it.strength() > 600).flat_map(it => it.labels)) {
    follow(tab, name)
    expect tab.texts(css("#gene-card h2"))
      == genes.filter(it => it.functions.has(name))[..1].map(it => it.gene.name())
  }
}

test "a box at the chart's edge holds the genes that go past it" {
  genes = active_genes(seed: 39)
  for (edge, level) in [("600", 6.0), ("-600", -6.0)] {
    tab = open_page("/?experiment=39&boxes=6.6.{edge}.{edge}.inside")
    at_edge = genes.filter(it => it.levels[6] == level)
    expect at_edge.any(it => it.true_levels[6] != level)
    expect tab.texts(css("tbody button")).sorted() == at_edge.map(it => it.gene.name()).sorted()
  }
}
