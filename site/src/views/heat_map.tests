import test_tabs { BrowserTab, TestColor, css }
import ../page_helpers { drag, open_page }
import ../plain_model { active_genes, meets, rises_in_deep_drought }

with test_tabs

fn color_of_cell(tab: BrowserTab, sample: Int, height: F64) -> TestColor {
  map = tab.bounding_box(css("#heat-map"))
  tab.color_at(css("#heat-map canvas"), map.width * (F64(sample) + 0.5) / 12.0, map.height * height)
}

test "with one gene selected, each column has that gene's level" {
  lowest = active_genes().filter(it => meets(it.levels[3..4], -6.0, -3.5))
  expect lowest.size == 1
  tab = open_page()
  tab.click("Clear")
  drag(tab, (3.0, -3.5), (3.0, -6.0))
  for sample, level in lowest[0].levels {
    color = color_of_cell(tab, sample, 0.5)
    expect F64(color.a).is_near(255.0 * level.abs() / 6.0, 1.0)
    expect level.abs() < 0.2 or (color.r > color.b) == (level > 0.0)
  }
}

test "the bar beside the map is the followed function's share of the rows" {
  selected = active_genes().filter(rises_in_deep_drought)
  marked = selected.count(gene => gene.functions.has("osmotic adjustment"))
  tab = open_page()
  share = tab.bounding_box(css("#marked-rows")).height / tab.bounding_box(css("#heat-map")).height
  expect share.is_near(F64(marked) / F64(selected.size), 0.005)
}

test "the map follows the boxes, and is wiped when they select nothing" {
  tab = open_page()
  rising = color_of_cell(tab, 6, 0.9)
  tab.click("Shuts down")
  falling = color_of_cell(tab, 6, 0.9)
  expect rising.r > rising.b and falling.r < falling.b
  drag(tab, (1.0, 5.0), (2.0, 4.5))
  expect color_of_cell(tab, 6, 0.9).a == 0 and tab.is_visible("No genes are selected.")
}

test "with more genes than pixels, the bottom row is the mean of the last of them" {
  genes = active_genes()
  tab = open_page()
  tab.click("Clear")
  pixels = tab.bounding_box(css("#heat-map")).height.round().to_int_clamped()

  // The map ends with the genes that are furthest down in the last sample, and the weakest last.
  late = genes.filter(it => it.levels[..11].all(level => level.abs() < -it.levels[11]))
  falls = late.map(it => (-100.0 * it.levels[11]).round().to_int_clamped()).sorted()
  last = falls[..genes.size.ceil_div(pixels)]
  color = color_of_cell(tab, 11, (F64(pixels) - 0.5) / F64(pixels))
  expect color.b > color.r
  expect F64(color.a).is_near(255.0 * F64(last.sum()) / F64(last.size) / 600.0, 1.0)
}

test "each row has the colors of the gene that pointing at it names" {
  selected = active_genes().filter(it => it.levels[6] >= 5.1)
  expect 5 <= selected.size <= 20
  tab = open_page("/?experiment=1&boxes=6.6.510.600.through")
  height = tab.bounding_box(css("#heat-map")).height
  for row in 0..selected.size {
    middle = (F64(row) + 0.5) / F64(selected.size)
    tab.point_at(css("#heat-map"), 100.0, middle * height)
    name = tab.texts(css("#trace-name"))[0]
    gene = selected.first_where(it => it.gene.name() == name) else panic("{name} isn't selected")
    expect F64(color_of_cell(tab, 4, middle).a).is_near(255.0 * gene.levels[4] / 6.0, 1.0)
  }
}
