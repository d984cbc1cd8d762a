import test_tabs { BrowserTab, TestColor, css, wait }
import ../page_helpers { chart_pixel, drag, ink_near, open_page }
import ../plain_model { active_genes, meets }

with test_tabs

test "a selected gene's curve is painted through its levels, and nowhere else" {
  gene = active_genes().filter(it => meets(it.levels[3..4], -6.0, -3.5))[0]
  tab = open_page()
  tab.click("Clear")
  drag(tab, (3.0, -3.5), (3.0, -6.0))
  for sample in 1..12 {
    ink = ink_near(tab, sample, gene.levels[sample])
    expect ink.a > 50 and ink.g > ink.r
    expect ink_near(tab, sample, gene.levels[sample] + 0.6).a == 0
  }
}

test "the followed function's genes are purple, and those that are missed are drawn on request" {
  tab = open_page()
  (inside, flat) = (ink_near(tab, 3, 1.0), ink_near(tab, 6, 0.0))
  expect inside.r > inside.g and flat.a == 0
  tab.click(css("#lead-card input"))
  missed = ink_near(tab, 6, 0.0)
  expect missed.a > 50 and missed.r > missed.g
}

fn colors_down_day_12(tab: BrowserTab, canvas: Str) -> List<TestColor> {
  List.filled_by(15, step => {
    (x, y) = chart_pixel(tab, 6.0, 5.0 - F64(step) / 5.0)
    tab.color_at(css(canvas), x, y)
  })
}

test "after a change, the curves are painted as they would be on a fresh page" {
  tab = open_page()
  first = colors_down_day_12(tab, "#selected-curves")
  tab.click(css(".name", text: "starch breakdown"))
  expect colors_down_day_12(tab, "#selected-curves") != first

  tab.click("Next experiment")
  wait(1s)
  fresh = open_page(tab.address())
  for canvas in ["#all-curves", "#selected-curves"] {
    expect colors_down_day_12(tab, canvas) == colors_down_day_12(fresh, canvas)
  }
}
