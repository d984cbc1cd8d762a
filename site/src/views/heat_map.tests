import random
import test_tabs { BrowserTab, css }
import ../own/small_files { gene_heading, small_functions, small_genes }
import ../page_helpers { drag, give_files, heat_color, heat_map_height, open_page }
import ../plain_model { active_genes, meets, rises_in_deep_drought }

with test_tabs

test "with one gene selected, each column has that gene's level" {
  lowest = active_genes().filter(it => meets(it.levels[3..4], -6.0, -3.5))
  expect lowest.size == 1
  tab = open_page()
  tab.click("Clear")
  drag(tab, (3.0, -3.5), (3.0, -6.0))
  for time, level in lowest[0].levels {
    color = heat_color(tab, F64(time), 0.5 * heat_map_height(tab))
    expect F64(color.a).is_near(255.0 * level.abs() / 6.0, 1.0)
    expect level.abs() < 0.2 or (color.r > color.b) == (level > 0.0)
  }
}

test "the bar beside the map is the followed function's share of the rows" {
  selected = active_genes().filter(rises_in_deep_drought)
  hits = selected.count(gene => gene.functions.has("osmotic adjustment"))
  tab = open_page()
  share = tab.bounding_box(css("#marked-rows")).height / heat_map_height(tab)
  expect share.is_near(F64(hits) / F64(selected.size), 0.005)
}

test "the map follows the boxes, and is wiped when they select nothing" {
  tab = open_page()
  rising = heat_color(tab, 6.0, 0.9 * heat_map_height(tab))
  tab.click("Shuts down")
  falling = heat_color(tab, 6.0, 0.9 * heat_map_height(tab))
  expect rising.r > rising.b and falling.r < falling.b
  drag(tab, (1.0, 5.0), (2.0, 4.5))
  expect heat_color(tab, 6.0, 0.9 * heat_map_height(tab)).a == 0
    and tab.is_visible("No genes are selected.")
}

test "with more genes than pixels, the bottom row is the mean of the last of them" {
  genes = active_genes()
  tab = open_page()
  tab.click("Clear")
  pixels = heat_map_height(tab).round().to_int_clamped()

  // The map ends with the genes that are furthest down at the last time, and the weakest last.
  late = genes.filter(it => it.levels[..11].all(level => level.abs() < -it.levels[11]))
  falls = late.map(it => (-100.0 * it.levels[11]).round().to_int_clamped()).sorted()
  last = falls[..(F64(genes.size) / F64(pixels)).round().to_int_clamped()]
  color = heat_color(tab, 11.0, (F64(pixels) - 0.5) / F64(pixels) * heat_map_height(tab))
  expect color.b > color.r
  expect F64(color.a).is_near(255.0 * F64(last.sum()) / F64(last.size) / 600.0, 1.0)
}

test "each row has the colors of the gene that pointing at it names" {
  selected = active_genes().filter(it => it.levels[6] >= 5.1)
  expect 5 <= selected.size <= 20
  tab = open_page("/?experiment=1&boxes=6.6.510.600.through")
  height = heat_map_height(tab)
  for row in 0..selected.size {
    middle = (F64(row) + 0.5) / F64(selected.size)
    tab.point_at(css("#heat-map"), 100.0, middle * height)
    name = tab.texts(css("#trace-name"))[0]
    gene = selected.first_where(it => it.gene.name() == name) else panic("{name} isn't selected")
    expect F64(heat_color(tab, 4.0, middle * height).a).is_near(255.0 * gene.levels[4] / 6.0, 1.0)
  }
}

// The card lists a followed function's children, and the map grows with the card.
fn with_children(count: Size) -> Text {
  added = List.filled_by(count, at => "regulation of the response to drying {at + 1},drying\n")
  small_functions + added.join("")
}

fn follow_drying(
  children: Size,
  genes: Str = small_genes(),
  corrects_depth: Bool = true,
) -> BrowserTab {
  tab = open_page("/?experiment=own&boxes=&function=drying")
  tab.resize(1440, 900)
  if not corrects_depth { tab.click("Correct for sequencing depth") }
  give_files(tab, genes: genes, functions: with_children(children))
  tab
}

fn click_map(tab: BrowserTab, y: F64) -> Text {
  tab.point_at(css("#heat-map"), 100.0, y)
  tab.pointer_down()
  tab.pointer_up()
  tab.texts(css("#gene-card h2"))[0]
}

test "the rows fill the map, beside their bar, however many children the function has" {
  tab = follow_drying(each(0, 100, 1000))
  map = tab.bounding_box(css("#heat-map"))
  middles = List.filled_by(21, row => map.height * (F64(row) + 0.5) / 21.0)
  colors = middles.map(y => heat_color(tab, 1.0, y, time_count: 3))
  expect colors.map(it => if it.a == 0 { "-" } else if it.r > it.b { "o" } else { "b" }).join("")
    == "oooooo--------------b"
  expect tab.bounding_box(css("#marked-rows")).height.is_near(map.height * 6.0 / 21.0, 0.1)
  for (row, name) in [(5, "G6"), (20, "G22")] {
    tab.hover(css("#heat-map"))
    tab.scroll_by(
      css("#heat-map"),
      0.0,
      tab.bounding_box(css("#heat-map")).y + middles[row] - 450.0,
    )
    expect click_map(tab, middles[row]) == name
  }
}

// The first third are under "drying" and rise to +5 when it's dry, and the rest fall to −5.
// `rewatered` gives a gene's level at the last time, from 0 to 4.
fn numbered_genes(count: Size, rewatered: fn(Int) -> Int) -> Text {
  var text = "{gene_heading},wet,dry,+1 d\n"
  for number in 0..count {
    (label, dry) = if number < count / 3 { ("drying", 32_767) } else { ("growth", 31) }
    text.add("{number},,,,{label},1023,{dry},{(1024 << rewatered(number)) - 1}\n")
  }

  text
}

// Returns how far down the map the middle of the pinned gene's line is.
fn pinned_line(tab: BrowserTab) -> F64 {
  line = tab.bounding_box(css(".traced-row"))
  line.y + line.height / 2.0 - tab.bounding_box(css("#heat-map")).y
}

// The last map has more pixels than a canvas may.
test "at any size, a pixel's color, the bar, pointing, clicking and the line are of one gene" {
  set_time_limit(3m)
  (children, count, ratio) =
    each((0, 61, 1.0), (100, 1500, 1.0), (0, 70, 1.5), (60, 900, 1.5), (300, 700, 3.0))
  tab = follow_drying(children, genes: numbered_genes(count, it => it % 5), corrects_depth: false)

  // The pointer can only reach the last pixel if the whole map is in the window.
  tab.resize(1440, 900 + 25 * children, pixel_ratio: ratio)
  (map, bar) = (tab.bounding_box(css("#heat-map")), tab.bounding_box(css("#marked-rows")).height)
  expect map.height >= F64(count) and (children < 300 or map.height * ratio > 16_000.0)
  pixels = (tab.attribute(css("#heat-map canvas"), "height") else "").to_float()
    else panic("a canvas has a height")

  // These are whole pixels of the window, since a browser may give part of one to the axis below.
  first = map.y.ceil() - map.y
  (last, below_bar) = ((map.height - first).floor() - 1.0, (bar - first).ceil())
  var rng = random.new(1)
  drawn = List.filled_by(8, _ => (last * rng.float()).floor())
  for step in drawn + [0.0, below_bar - 1.0, below_bar, last] {
    y = first + step
    number = click_map(tab, y).to_int() else panic("a gene is named by its number")
    middle = ((y / map.height * pixels).floor() + 0.5) / pixels * map.height
    expect tab.texts(css("#trace-name")) == ["{number}"] and (middle < bar) == (number < count / 3)
    for at in [y, pinned_line(tab)] {
      dry = heat_color(tab, 1.0, at, time_count: 3)
      expect (dry.r > dry.b) == (number < count / 3)
      expect F64(heat_color(tab, 2.0, at, time_count: 3).a)
        .is_near(255.0 * F64(number % 5) / 6.0, 1.0)
    }
  }
}

test "with more genes than pixels, a lone gene's color is under its line, where a click pins it" {
  set_time_limit(3m)
  (children, count) = each((0, 250), (100, 3000))
  lone = count * each(2, 5, 6) / 7
  genes = numbered_genes(count, it => if it == lone { 4 } else { 0 })
  tab = follow_drying(children, genes: genes, corrects_depth: false)
  tab.type("Find a gene or a function", "{lone}")
  tab.press("enter")
  expect heat_map_height(tab) < F64(count)
  expect [-1.0, 0.0, 1.0].map(
    offset => heat_color(tab, 2.0, pinned_line(tab) + offset, time_count: 3).a > 0
  ) == [false, true, false]

  tab.resize(1440, 900 + 25 * children)
  line = pinned_line(tab)
  tab.click("Unpin {lone}")
  expect click_map(tab, line) == "{lone}"
}

test "the heat map's top rows are the followed function's genes, and its last isn't" {
  selected = active_genes().filter(rises_in_deep_drought)
  tab = open_page()
  bottom = heat_map_height(tab) - 1.0
  for (y, is_hit) in [(2.0, true), (bottom, false)] {
    tab.point_at(css("#heat-map"), 100.0, y)
    name = tab.texts(css("#trace-name"))[0]
    gene = selected.first_where(it => it.gene.name() == name) else panic("{name} isn't selected")
    expect gene.functions.has("osmotic adjustment") == is_hit
  }
}

test "a click on the heat map pins the gene that it names" {
  tab = open_page()
  tab.point_at(css("#heat-map"), 100.0, 10.75)
  named = tab.texts(css("#trace-name"))
  tab.pointer_down()
  tab.pointer_up()
  expect named.size == 1 and tab.texts(css("#gene-card h2")) == named
}
