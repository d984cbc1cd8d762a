// What each part of the page shows of the function that's being followed.
import test_tabs { BrowserTab, css, role, wait }
import ./invented/catalog { Catalog }
import ./own/small_files { small_functions, small_genes }
import ./page_helpers {
  both_downloads, boxes_shown, chart_pixel, drag, follow, give_files, heat_map_height, ink_near,
  open_page, purple_bars,
}
import ./plain_model { PlainGene, active_genes, rises_in_deep_drought }

with test_tabs

const drought = "response to water deprivation"

fn follow_drought_from_the_card() -> BrowserTab {
  tab = open_page()
  tab.click(css("#lead-card .relatives button", text: drought))
  tab
}

fn evidence(tab: BrowserTab) -> Text { tab.texts(css("#evidence"))[0] }

fn purple_count(tab: BrowserTab) -> Int { purple_bars(tab).values().sum() }

fn is_shown_as_untested(tab: BrowserTab) -> Bool {
  card = tab.texts(css("#lead-card"))[0]
  card.contains("Only functions with 5 to 400 active genes are tested.")
    and not card.contains("p =")
    and not card.contains("q =")
    and tab.count(css("#verdict, #lead-card .badge, #lead-card figure")) == 0
}

test "a function that's too broad to test has the usual counts, and no p or q" {
  tab = follow_drought_from_the_card()
  expect evidence(tab)
    == "It covers 64 of 204 selected genes, and 518 of all 4,625 active ones. "
      + "Chance would give about 22.8."
  expect is_shown_as_untested(tab)
  expect tab.texts(css("#test-summary")) == ["19 of 150 tested have q < 0.05, folded into 8 leads"]
}

test "an untested function's genes are on the strip, in the table and on the gene card" {
  tab = follow_drought_from_the_card()
  expect purple_count(tab) == 64 and purple_bars(tab).get((3, 9)) == 13
  expect tab.has_text(css("#stretch"), "chr 4, 9–10 Mb: 13 of")
  tab.click("Only {drought}")
  expect tab.texts(css("#gene-count")) == ["64 genes"]
  expect tab.texts(css("#gene-card h2")) == ["PCS17"]
}

test "the genes that the boxes miss can be drawn, for one untested function and then another" {
  tab = follow_drought_from_the_card()
  (x, y) = chart_pixel(tab, 6.0, 0.0)
  expect tab.color_at(css("#selected-curves"), x, y).a == 0
  tab.click("Also draw the 454 genes that the boxes miss")
  missed = tab.color_at(css("#selected-curves"), x, y)
  expect missed.a > 50 and missed.r > missed.g

  follow(tab, "metabolism")
  expect purple_count(tab) == 86
  expect tab.is_checked("Also draw the 959 genes that the boxes miss")
  expect tab.color_at(css("#selected-curves"), x, y) != missed
}

test "an untested function that's found by name is still followed after a reload" {
  tab = open_page()
  tab.click("Shuts down")
  follow(tab, "energy")
  (counts, bars) = (evidence(tab), purple_bars(tab))
  expect counts
    == "It covers 71 of 211 selected genes, and 427 of all 4,625 active ones. "
      + "Chance would give about 19.5."
  expect purple_count(tab) == 71 and tab.texts(css("#gene-card h2")) == ["GOX10"]
  wait(1s)
  tab.reload()
  expect evidence(tab) == counts and purple_bars(tab) == bars
}

test "a followed function may be tested in one experiment and not in another" {
  tab = open_page()
  follow(tab, "transport")
  expect evidence(tab).starts_with("It covers 8 of 204 selected genes, and 460 of all")
  expect purple_count(tab) == 8 and is_shown_as_untested(tab)

  tab.click("Next experiment")
  expect evidence(tab).starts_with("It covers 14 of 197 selected genes, and 379 of all")
  expect purple_count(tab) == 14 and not tab.has_text(css("#lead-card"), "Only functions with")
  expect ["p =", "q =", "after 151 tests"].all(words => tab.has_text(css("#verdict"), words))

  tab.click("Undo")
  expect purple_count(tab) == 8 and is_shown_as_untested(tab)
}

test "an untested function is followed when every gene is selected, and when none is" {
  tab = follow_drought_from_the_card()
  tab.click("Clear")
  expect evidence(tab).starts_with("It covers 518 of 4,625 selected genes")
  expect purple_count(tab) == 518

  drag(tab, (0.0, 1.0), (0.0, 6.0))
  expect boxes_shown(tab) == ["+1.0 to +6.0, day 0"]
  expect evidence(tab).starts_with("It covers 0 of 0 selected genes")
  (x, y) = chart_pixel(tab, 6.0, 0.0)
  expect tab.count(css(".strip rect")) == 0 and tab.color_at(css("#selected-curves"), x, y).a == 0
}

test "a function with too few genes to test, or with none, is followed like any other" {
  genes = small_genes()
    .replace("G1,,2A,500,", "G1,,2A,500,wax;")
    .replace("G7,,7B,700000,", "G7,,7B,700000,wax;")
    .replace("G21,,2A,900,", "G21,,2A,900,wax;")
  tab = open_page("/?experiment=own&boxes=1.1.200.400.through")
  give_files(tab, genes: genes, functions: "{small_functions}wax,\npollen,\n")
  expect tab.texts(css("#test-summary")) == ["4 of 5 tested have q < 0.05, folded into 1 lead"]

  follow(tab, "wax")
  expect evidence(tab)
    == "It covers 1 of 6 selected genes, and 2 of all 21 active ones. Chance would give about 0.6."
  expect is_shown_as_untested(tab)
  expect tab.texts(css("#gene-card .eyebrow, #gene-card h2")) == ["Strongest hit in wax", "G1"]
  expect tab.texts(css("#lead-card label")) == ["Also draw the 1 gene that the boxes miss"]

  follow(tab, "pollen")
  expect evidence(tab)
    == "It covers 0 of 6 selected genes, and 0 of all 21 active ones. Chance would give about 0.0."
  expect is_shown_as_untested(tab) and tab.count(css("#gene-card h2, #lead-card label")) == 0
}

// The active genes, sorted by whether they're selected and whether they belong under a function.
data Split { name: Text, active: Int, hits: List<PlainGene>, others: List<PlainGene>, missed: Int }

fn split(name: Str, background: [PlainGene], selected: [PlainGene]) -> Split {
  hits = selected.filter(gene => gene.functions.has(name))
  others = selected.filter(gene => not gene.functions.has(name))
  missed = background.count(gene => gene.functions.has(name)) - hits.size
  Split { name, active: background.size, hits, others, missed }
}

fn Split.is_tested(self) -> Bool { 5 <= @hits.size + @missed <= 400 }

fn check_card(tab: BrowserTab, genes: Split) {
  (members, selected) = (genes.hits.size + genes.missed, genes.hits.size + genes.others.size)
  by_chance = F64(members * selected) / F64(genes.active)
  expect tab.texts(css("#evidence, #lead-card label")) == [
    "It covers {genes.hits.size.with_commas()} of {selected.with_commas()} selected genes, and "
      + "{members.with_commas()} of all {genes.active.with_commas()} active ones. "
      + "Chance would give about {by_chance.to_fixed(1).with_commas()}.",
    "Also draw the {genes.missed.with_noun("gene")} that the boxes miss",
  ]

  parts = tab.count(css("#verdict, #lead-card figure"))
  expect (parts, tab.count(css("#untested"))) == if genes.is_tested() { (2, 0) } else { (0, 1) }
}

// Returns the point on one of these curves that's furthest from all of the others, if any is clear.
fn clearest_point(curves: [PlainGene], others: [PlainGene]) -> (Int, F64)? {
  var clearest: (Int, F64)? = none, widest = 0.15
  for gene in curves {
    // Every curve starts at the same point, on day 0.
    for time in 1..12 {
      level = gene.levels[time]
      var gap = 6.0 - level.abs()
      for other in others { gap = min(gap, (other.levels[time] - level).abs()) }
      if gap > widest { (clearest, widest) = ((time, level), gap) }
    }
  }

  clearest
}

fn check_time_chart(tab: BrowserTab, genes: Split) {
  expect tab.texts(css(".chart-key .marked")) == [genes.name]
  for (point, is_purple) in [
    (clearest_point(genes.hits, genes.others), true),
    (clearest_point(genes.others, genes.hits), false),
  ] {
    (time, level) = point else continue
    ink = ink_near(tab, time, level)
    expect ink.a > 0 and (ink.r > ink.g) == is_purple
  }
}

fn check_strip(tab: BrowserTab, genes: Split) {
  var bars = Map<(Int, Int), Int>()
  for hit in genes.hits {
    bars.get_or_insert((hit.place.chromosome, hit.place.kilobase / 1000), 0) += 1
  }

  expect purple_bars(tab) == bars
}

// The rows on each side of the boundary show that the function's genes are on top.
fn check_heat_map(tab: BrowserTab, genes: Split) {
  row_height = heat_map_height(tab) / F64(genes.hits.size + genes.others.size)
  for (row, group) in [(genes.hits.size - 1, genes.hits), (genes.hits.size, genes.others)] {
    if group.is_empty() { continue }
    tab.point_at(css("#heat-map"), 100.0, (F64(row) + 0.5) * row_height)
    name = tab.texts(css("#trace-name"))[0]
    expect group.any(it => it.gene.name() == name)
  }
}

fn check_table_and_gene_card(tab: BrowserTab, genes: Split) {
  expect tab.is_checked("Only {genes.name}")
  expect tab.texts(css("#gene-count")) == [genes.hits.size.with_noun("gene")]
  strongest = genes.hits.max_by(it => it.strength())
  expect tab.texts(css("#gene-card .eyebrow, #gene-card h2")) == match strongest {
    some(top) => ["Strongest hit in {genes.name}", top.gene.name()]
    none => []
  }
}

fn check_page(tab: BrowserTab, genes: Split) {
  check_card(tab, genes)
  check_time_chart(tab, genes)
  check_strip(tab, genes)
  check_heat_map(tab, genes)
  check_table_and_gene_card(tab, genes)
}

fn narrow_the_table(tab: BrowserTab) { tab.click(css(".table-tools [type=checkbox]")) }

// This compares the page with the plain model. Each function takes most of a second, so it follows
// all the untested ones and some of the rest.
test "whichever function is followed, every part of the page shows just its selected genes" {
  set_time_limit(5m)
  seed = each(1, 2)
  background = active_genes(seed: seed)
  selected = background.filter(rises_in_deep_drought)
  tab = open_page()
  if seed == 2 { tab.click("Next experiment") }
  narrow_the_table(tab)
  for id, label in Catalog.standard().hierarchy.labels {
    genes = split(label.name, background, selected)
    if genes.is_tested() and id % 10 != seed { continue }
    follow(tab, label.name)
    check_page(tab, genes)
  }
}

test "an untested function is followed in the same way, however it was chosen" {
  set_time_limit(2m)
  name = "signaling"
  background = active_genes()
  tab = open_page()
  match each("card", "gene's label", "hierarchy", "link") {
    "card" => {
      follow(tab, "calcium signaling")
      tab.click(css("#lead-card .relatives button", text: name))
    }
    "gene's label" => {
      tab.click("CML1")
      tab.click(css("#gene-card .relatives button", text: name))
      tab.click("Unpin CML1")
    }
    "hierarchy" => {
      tab.click(role(:tab, "Hierarchy"))
      tab.click(css("[role=treeitem] *", text: name))
      tab.click(role(:tab, "Selected genes"))
    }
    else => tab.visit("/?function={name}")
  }

  narrow_the_table(tab)
  check_page(tab, split(name, background, background.filter(rises_in_deep_drought)))
}

fn outcomes(tab: BrowserTab) -> List<Text> {
  both_downloads(tab) + tab.texts(css("#test-summary, .lead"))
}

test "following a function changes no test, q, lead or download" {
  tab = open_page()
  before = outcomes(tab)
  for name in ["response to water deprivation", "starch breakdown", "circadian rhythm"] {
    follow(tab, name)
    expect outcomes(tab) == before
    tab.click(css("#lead-card input"))
    expect outcomes(tab) == before
  }
}
