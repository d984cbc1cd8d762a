// Follows functions from all over the hierarchy, and compares the page with the plain model.
import test_tabs { BrowserTab, css, role }
import ./invented/catalog { Catalog }
import ./page_helpers { both_downloads, follow, heat_map_height, ink_near, open_page, purple_bars }
import ./plain_model { PlainGene, active_genes, rises_in_deep_drought }

with test_tabs

// The active genes, sorted by whether they're selected and whether they belong under a function.
data Split { name: Text, active: Int, hits: List<PlainGene>, others: List<PlainGene>, missed: Int }

fn split(name: Str, background: [PlainGene], selected: [PlainGene]) -> Split {
  hits = selected.filter(gene => gene.functions.has(name))
  others = selected.filter(gene => not gene.functions.has(name))
  missed = background.count(gene => gene.functions.has(name)) - hits.size
  Split { name, active: background.size, hits, others, missed }
}

fn Split.is_tested(self) -> Bool { 5 <= @hits.size + @missed <= 400 }

fn check_card(tab: BrowserTab, genes: Split) {
  (members, selected) = (genes.hits.size + genes.missed, genes.hits.size + genes.others.size)
  by_chance = F64(members * selected) / F64(genes.active)
  expect tab.texts(css("#evidence, #lead-card label")) == [
    "It covers {genes.hits.size.with_commas()} of {selected.with_commas()} selected genes, and "
      + "{members.with_commas()} of all {genes.active.with_commas()} active ones. "
      + "Chance would give about {by_chance.to_fixed(1).with_commas()}.",
    "Also draw the {genes.missed.with_noun("gene")} that the boxes miss",
  ]

  parts = tab.count(css("#verdict, #lead-card figure"))
  expect (parts, tab.count(css("#untested"))) == if genes.is_tested() { (2, 0) } else { (0, 1) }
}

// Returns the point on one of these curves that's furthest from all of the others, if any is clear.
fn clearest_point(curves: [PlainGene], others: [PlainGene]) -> (Int, F64)? {
  var clearest: (Int, F64)? = none, widest = 0.15
  for gene in curves {
    // Every curve starts at the same point, on day 0.
    for sample in 1..12 {
      level = gene.levels[sample]
      var gap = 6.0 - level.abs()
      for other in others { gap = min(gap, (other.levels[sample] - level).abs()) }
      if gap > widest { (clearest, widest) = ((sample, level), gap) }
    }
  }

  clearest
}

fn check_time_chart(tab: BrowserTab, genes: Split) {
  expect tab.texts(css(".chart-key .marked")) == [genes.name]
  for (point, is_purple) in [
    (clearest_point(genes.hits, genes.others), true),
    (clearest_point(genes.others, genes.hits), false),
  ] {
    (sample, level) = point else continue
    ink = ink_near(tab, sample, level)
    expect ink.a > 0 and (ink.r > ink.g) == is_purple
  }
}

fn check_strip(tab: BrowserTab, genes: Split) {
  var bars = Map<(Int, Int), Int>()
  for hit in genes.hits {
    bars.get_or_insert((hit.place.chromosome, hit.place.kilobase / 1000), 0) += 1
  }

  expect purple_bars(tab) == bars
}

// The rows on each side of the boundary show that the function's genes are on top.
fn check_heat_map(tab: BrowserTab, genes: Split) {
  row_height = heat_map_height(tab) / F64(genes.hits.size + genes.others.size)
  for (row, group) in [(genes.hits.size - 1, genes.hits), (genes.hits.size, genes.others)] {
    if group.is_empty() { continue }
    tab.point_at(css("#heat-map"), 100.0, (F64(row) + 0.5) * row_height)
    name = tab.texts(css("#trace-name"))[0]
    expect group.any(it => it.gene.name() == name)
  }
}

fn check_table_and_gene_card(tab: BrowserTab, genes: Split) {
  expect tab.is_checked("Only {genes.name}")
  expect tab.texts(css("#gene-count")) == [genes.hits.size.with_noun("gene")]
  strongest = genes.hits.max_by(it => it.strength())
  expect tab.texts(css("#gene-card .eyebrow, #gene-card h2")) == match strongest {
    some(top) => ["Strongest hit in {genes.name}", top.gene.name()]
    none => []
  }
}

fn check_page(tab: BrowserTab, genes: Split) {
  check_card(tab, genes)
  check_time_chart(tab, genes)
  check_strip(tab, genes)
  check_heat_map(tab, genes)
  check_table_and_gene_card(tab, genes)
}

fn narrow_the_table(tab: BrowserTab) { tab.click(css(".table-tools [type=checkbox]")) }

// Each function takes most of a second, so this follows all the untested ones and some of the rest.
test "whichever function is followed, every part of the page shows just its selected genes" {
  set_time_limit(5m)
  seed = each(1, 2)
  background = active_genes(seed: seed)
  selected = background.filter(rises_in_deep_drought)
  tab = open_page()
  if seed == 2 { tab.click("Next experiment") }
  narrow_the_table(tab)
  for id, label in Catalog.standard().hierarchy.labels {
    genes = split(label.name, background, selected)
    if genes.is_tested() and id % 10 != seed { continue }
    follow(tab, label.name)
    check_page(tab, genes)
  }
}

test "an untested function is followed in the same way, however it was chosen" {
  set_time_limit(2m)
  name = "signaling"
  background = active_genes()
  tab = open_page()
  match each("card", "gene's label", "hierarchy", "link") {
    "card" => {
      follow(tab, "calcium signaling")
      tab.click(css("#lead-card .relatives button", text: name))
    }
    "gene's label" => {
      tab.click("CML1")
      tab.click(css("#gene-card .relatives button", text: name))
      tab.click("Unpin CML1")
    }
    "hierarchy" => {
      tab.click(role(:tab, "Hierarchy"))
      tab.click(css("[role=treeitem] *", text: name))
      tab.click(role(:tab, "Selected genes"))
    }
    else => tab.visit("/?function={name}")
  }

  narrow_the_table(tab)
  check_page(tab, split(name, background, background.filter(rises_in_deep_drought)))
}

fn outcomes(tab: BrowserTab) -> List<Text> {
  both_downloads(tab) + tab.texts(css("#test-summary, .lead"))
}

test "following a function changes no test, q, lead or download" {
  tab = open_page()
  before = outcomes(tab)
  for name in ["response to water deprivation", "starch breakdown", "circadian rhythm"] {
    follow(tab, name)
    expect outcomes(tab) == before
    tab.click(css("#lead-card input"))
    expect outcomes(tab) == before
  }
}
