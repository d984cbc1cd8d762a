import test_tabs { css }
import ../page_helpers { drag, open_page, strip_bars }
import ../plain_model { PlainGene, active_genes, rises_in_deep_drought }

with test_tabs

fn place_of(it: PlainGene) -> (Int, Int) { (it.place.chromosome, it.place.kilobase / 1000) }

test "every bar counts the selected genes in its megabase, or the followed function's" {
  kind = each("selected", "marked")
  genes = active_genes().filter(it => {
    rises_in_deep_drought(it) and (kind == "selected" or it.functions.has("osmotic adjustment"))
  })

  tab = open_page()
  most = active_genes()
      .filter(rises_in_deep_drought)
      .group_by(place_of)
      .values()
      .map(it => it.size)
      .max()
    else 0
  for chromosome, length in [30, 20, 24, 18, 27] {
    picture = css(".chromosome:nth-child({chromosome + 1}) svg")
    expect tab.attribute(picture, "viewBox") == "0 0 {length} {most}"
  }

  expect strip_bars(tab, kind)
    == Map.of(genes, it => (place_of(it), genes.count(other => place_of(other) == place_of(it))))
}

test "pointing at a stretch gives its counts and names its genes" {
  there = active_genes().filter(it => place_of(it) == (1, 12))
  names = there.filter(rises_in_deep_drought).map(it => it.gene.name())
  expect 1 <= names.size <= 4
  tab = open_page()
  expect tab.has_text(css("#stretch"), "The busiest stretch is")
  second = css(".chromosome:nth-child(2) svg")
  tab.point_at(second, 12.5, 1.0)
  expect tab.texts(css("#stretch"))
    == ["chr 2, 12–13 Mb: {names.size} of its {there.size} active genes ({names.join(", ")})"]

  drag(tab, (1.0, -5.0), (2.0, -4.5))
  expect tab.texts(css("#stretch")) == ["No genes are selected."]
    and tab.count(css(".strip rect")) == 0
}

test "the strip can be reached with Tab, and read with the arrows" {
  tab = open_page()
  tab.press_in("Clear", "tab")
  tab.press("right")
  expect tab.texts(css("#stretch"))[0].starts_with("chr 4, 10–11 Mb: ")
}

test "the keys give each reading that the pointer does, in order, and stop at both ends" {
  set_time_limit(2m)
  tab = open_page()
  var readings = List<List<Text>>()
  for chromosome, length in [30, 20, 24, 18, 27] {
    for megabase in 0..length {
      tab.point_at(css(".chromosome:nth-child({chromosome + 1}) svg"), F64(megabase) + 0.5, 1.0)
      readings.push(tab.texts(css("#stretch")))
    }
  }

  tab.hover(css("h1"))
  tab.press_in("Clear", "tab")
  for (start, step, wanted) in [("home", "right", readings), ("end", "left", readings.reversed())] {
    tab.press(start)
    for reading in wanted + wanted.last_items(1) {
      expect tab.texts(css("#stretch")) == reading
      tab.press(step)
    }
  }

  tab.press("tab")
  expect tab.has_text(css("#stretch"), "The busiest stretch is")
}
