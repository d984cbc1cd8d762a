// Naming a gene and pinning it, which the time chart and the heat map do alike.
import random
import test_tabs { css, open_blank_tab }
import ../page_helpers { chart_pixel, drag, open_page, point_on_chart }
import ../plain_model { PlainGene, active_genes }

with test_tabs

fn lowest_on_day_6() -> PlainGene {
  active_genes().min_by(it => (it.levels[3] * 100.0).to_int_clamped()) else panic("there are genes")
}

test "pointing at a curve names it and draws its levels, and a click keeps it" {
  lowest = lowest_on_day_6()
  tab = open_page()
  point_on_chart(tab, 3.0, lowest.levels[3])
  expect tab.texts(css("#trace-name")) == [lowest.gene.name()]
  points = tab.attribute(css("#trace"), "points") else ""
  for time, point in points.words().list() {
    expect point
      == "{((F64(time) + 0.5) / 12.0).to_fixed(4)},{(0.5 - lowest.levels[time] / 12.0).to_fixed(4)}"
  }

  tab.hover(css("h1"))
  expect tab.count(css("#trace-name")) == 0 and points.words().list().size == 12
  drag(tab, (3.0, lowest.levels[3]), (3.0, lowest.levels[3]))
  tab.hover(css("h1"))
  expect tab.texts(css("#trace-name")) == [lowest.gene.name()]
  drag(tab, (1.0, 5.0), (1.0, 5.0))
  expect tab.count(css("#trace-name")) == 0
}

// A hand seldom keeps still through a click, and one pixel can hold dozens of genes.
test "wherever a gene is named, a click pins that gene, even if the pointer slips" {
  set_time_limit(2m)
  chart = css(each("#box-layer", "#heat-map"))
  slip = each(0.0, 2.0)
  tab = open_page("/?experiment=1&boxes=")
  frame = tab.bounding_box(chart)
  var rng = random.new(1)
  for _ in 0..8 {
    (x, y) = (frame.width * (0.2 + 0.7 * rng.float()), frame.height * (0.4 + 0.2 * rng.float()))
    tab.point_at(chart, x, y)
    named = tab.texts(css("#trace-name"))
    tab.pointer_down()
    tab.point_at(chart, x, y + slip)
    tab.pointer_up()
    expect named.size == 1 and tab.texts(css("#gene-card h2")) == named
  }
}

test "a finger names no gene beforehand, and pins the one that it lands on" {
  lowest = lowest_on_day_6()
  tab = open_blank_tab()
  tab.add_touch_screen()
  tab.visit("/?experiment=1&boxes=3.3.-600.-350.through")
  (chart, (x, y)) =
    each(("#box-layer", chart_pixel(tab, 9.0, lowest.levels[9])), ("#heat-map", (100.0, 10.0)))
  tab.finger_down(css(chart), x, y)
  tab.finger_up()
  expect tab.texts(css("#gene-card .eyebrow, #gene-card h2"))
    == ["Selected gene", lowest.gene.name()]
}

test "a tap pins its own gene, though a resting mouse is naming another" {
  (resting, tapped) = each(("#box-layer", "#heat-map"), ("#heat-map", "#box-layer"))
  tab = open_blank_tab()
  tab.add_touch_screen()
  tab.resize(1440, 1000)
  tab.visit("/")
  tab.tap(css(tapped))
  alone = tab.texts(css("#gene-card h2"))
  tab.hover(css(resting))
  expect tab.count(css("#trace-name")) == 1 and tab.texts(css("#trace-name")) != alone
  tab.tap(css(tapped))
  expect tab.texts(css("#gene-card h2")) == alone
}
