import test_tabs { css }
import ../page_helpers { drag, open_page }
import ../plain_model { PlainGene, active_genes, meets, plain_times, rises_in_deep_drought }

with test_tabs

test "the table starts with the strongest gene, and says when it peaks" {
  selected = active_genes().filter(rises_in_deep_drought)
  top = selected.max_by(it => it.highest()) else panic("some are selected")
  expect (top.highest() + 5) / 10 == 59 and top.levels[6] > top.levels[7]
  tab = open_page()
  expect tab.texts(css("#gene-count")) == ["{selected.size} genes"]
  expect tab.texts(css("tbody td")).filter(text => not text.is_empty())[..4]
    == [top.gene.name(), top.gene.locus, "+5.9", "day 12"]
}

fn lowest(it: PlainGene) -> Int {
  it.true_levels.map(level => (level * 100.0).round().to_int_clamped()).min() else 0
}

fn falling_row(it: PlainGene) -> List<Text> {
  tenths = (5 - lowest(it)) / 10
  time = it.true_levels.find(F64(lowest(it)) / 100.0) else panic("it's one of them")
  peak = "−{tenths / 10}.{tenths % 10}"
  [it.gene.name(), it.gene.locus, peak, plain_times[time], it.labels.join(", ")]
}

test "each row has its own gene's peak and labels, whether or not the table is narrowed" {
  is_narrowed = each(false, true)
  genes = active_genes().filter(it => {
    meets(it.levels[5..8], -5.4, -2.8) and (not is_narrowed or it.functions.has("photosynthesis"))
  })

  tab = open_page()
  tab.click("Shuts down")
  if is_narrowed { tab.click("Only photosynthesis") }
  expect tab.texts(css("tbody td"))[..50] == genes.sorted_by(lowest)[..10].flat_map(falling_row)
}

test "it can be narrowed to the followed function, and searched" {
  hits =
    active_genes().filter(it => rises_in_deep_drought(it) and it.functions.has("starch breakdown"))
  tab = open_page()
  tab.click("Only osmotic adjustment")
  tab.click(css(".name", text: "starch breakdown"))
  expect tab.texts(css("#gene-count")) == ["{hits.size} genes"]
  tab.type("Search these genes", hits[0].gene.locus)
  expect tab.texts(css("tbody button")) == [hits[0].gene.name()]
}

test "with nothing selected, it says so" {
  tab = open_page()
  drag(tab, (1.0, -5.0), (2.0, -4.5))
  expect tab.has_text(css(".long-table"), "No genes are selected.")
}
