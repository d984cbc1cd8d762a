import test_tabs { BrowserTab, TestColor, css, wait }
import ../page_helpers { chart_pixel, drag, ink_near, open_page }
import ../plain_model { PlainGene, active_genes, meets }

with test_tabs

test "a selected gene's curve is painted through its levels, and nowhere else" {
  gene = active_genes().filter(it => meets(it.levels[3..4], -6.0, -3.5))[0]
  tab = open_page()
  tab.click("Clear")
  drag(tab, (3.0, -3.5), (3.0, -6.0))
  for time in 1..12 {
    ink = ink_near(tab, time, gene.levels[time])
    expect ink.a > 50 and ink.g > ink.r
    expect ink_near(tab, time, gene.levels[time] + 0.6).a == 0
  }
}

test "the followed function's genes are purple, and those that are missed are drawn on request" {
  tab = open_page()
  (inside, flat) = (ink_near(tab, 3, 1.0), ink_near(tab, 6, 0.0))
  expect inside.r > inside.g and flat.a == 0
  tab.click(css("#lead-card input"))
  missed = ink_near(tab, 6, 0.0)
  expect missed.a > 50 and missed.r > missed.g
}

fn level_at(gene: PlainGene, time: F64) -> F64 {
  before = time.floor().to_int_clamped(0, 10)
  gene.levels[before] + (gene.levels[before + 1] - gene.levels[before]) * (time - F64(before))
}

// Returns a moment, halfway between two times, when a curve isn't steep and has no other near it.
fn clear_time(gene: PlainGene, drawn: [PlainGene]) -> F64? {
  for before in 1..11 {
    time = F64(before) + 0.5
    is_gentle = (gene.levels[before + 1] - gene.levels[before]).abs() < 1.0
    is_clear = drawn.all(other => {
      other.gene.locus == gene.gene.locus
        or (level_at(other, time) - level_at(gene, time)).abs() > 0.3
    })

    if is_gentle and is_clear { return time }
  }

  none
}

// Returns six pixels along a curve, which is more than a dash and its gap.
fn inks_along(tab: BrowserTab, canvas: Str, gene: PlainGene, time: F64) -> List<TestColor> {
  (x, y) = chart_pixel(tab, time, level_at(gene, time))
  List.filled_by(6, step => {
    column =
      List.filled_by(5, row => tab.color_at(css(canvas), x + F64(step - 3), y + F64(row - 2)))
    column.max_by(color => color.a) else panic("there are five")
  })
}

// A canvas stores a color times its opacity, so a pixel's is only known to a step of 255 / a.
fn name_of(ink: TestColor) -> Text {
  for (name, r, g, b) in [
    ("purple", 176, 62, 200), ("green", 26, 158, 112), ("gray", 130, 138, 132),
  ] {
    if [Int(ink.r) - r, Int(ink.g) - g, Int(ink.b) - b].all(
      gap => gap.abs() <= 1 + 255 / Int(ink.a)
    ) {
      return name
    }
  }

  "{ink.r} {ink.g} {ink.b}"
}

fn stroke_of(tab: BrowserTab, canvas: Str, gene: PlainGene, time: F64) -> Text {
  inks = inks_along(tab, canvas, gene, time)
  strongest = inks.max_by(color => color.a) else panic("there are six")
  if strongest.a == 0 { return "nothing" }
  pattern = if inks.any(color => color.a == 0) { "dashed" } else { "solid" }
  "{pattern} {name_of(strongest)}"
}

test "hits are solid purple, missed genes dashed purple, and other selected genes solid green" {
  set_time_limit(2m)
  genes = active_genes()
  name = "hydrogen peroxide removal"
  drawn = genes.filter(it => it.levels[6] >= 5.1 or it.functions.has(name))
  tab = open_page("/?experiment=1&boxes=6.6.510.600.through&function={name}")
  tab.click(css("#lead-card input"))
  for (is_selected, is_member, stroke) in [
    (true, true, "solid purple"),
    (true, false, "solid green"),
    (false, true, "dashed purple"),
    (false, false, "nothing"),
  ] {
    group =
      genes.filter(it => (it.levels[6] >= 5.1, it.functions.has(name)) == (is_selected, is_member))
    clear = group.filter_map(gene => (gene, try clear_time(gene, drawn))).first_items(4)
    expect not clear.is_empty()
    for (gene, time) in clear {
      expect stroke_of(tab, "#selected-curves", gene, time) == stroke
    }
  }
}

test "a hit isn't drawn again among the missed genes" {
  genes = active_genes()
  name = "hydrogen peroxide removal"
  hit = genes.first_where(it => it.gene.name() == "APX14") else panic("it's active")
  time = clear_time(hit, genes) else panic("it rises above the rest")
  tab = open_page("/?experiment=1&boxes=6.6.510.600.through&function={name}")
  before = inks_along(tab, "#selected-curves", hit, time)
  tab.click(css("#lead-card input"))
  expect stroke_of(tab, "#selected-curves", hit, time) == "solid purple"
  expect inks_along(tab, "#selected-curves", hit, time) == before
}

test "a gene that isn't selected has a gray curve" {
  genes = active_genes()
  early = genes.first_where(it => it.gene.name() == "SLAC18") else panic("it's active")
  time = clear_time(early, genes) else panic("it rises ahead of the rest")
  tab = open_page()
  expect stroke_of(tab, "#all-curves", early, time) == "solid gray"
  expect stroke_of(tab, "#selected-curves", early, time) == "nothing"
}

fn colors_down_day_12(tab: BrowserTab, canvas: Str) -> List<TestColor> {
  List.filled_by(15, step => {
    (x, y) = chart_pixel(tab, 6.0, 5.0 - F64(step) / 5.0)
    tab.color_at(css(canvas), x, y)
  })
}

test "after a change, the curves are painted as they would be on a fresh page" {
  set_time_limit(2m)
  tab = open_page()
  first = colors_down_day_12(tab, "#selected-curves")
  tab.click(css(".name", text: "starch breakdown"))
  expect colors_down_day_12(tab, "#selected-curves") != first

  tab.click("Next experiment")
  wait(1s)
  fresh = open_page(tab.address())
  for canvas in ["#all-curves", "#selected-curves"] {
    expect colors_down_day_12(tab, canvas) == colors_down_day_12(fresh, canvas)
  }
}

test "a broad function's missed genes make a pale band, and are in the key while they're drawn" {
  offer = "Also draw the 939 genes that the boxes miss"
  tab = open_page("/?experiment=1&boxes=4.6.250.560.through&function=metabolism")
  tab.click(offer)
  (missed, hits) = (ink_near(tab, 6, 0.0), ink_near(tab, 6, 4.0))
  expect missed.r > missed.g and hits.r > hits.g and 50 < missed.a < hits.a / 3
  expect tab.texts(css(".chart-key li"))
    == ["not selected", "selected", "metabolism", "its genes that the boxes miss"]
  tab.click(offer)
  expect tab.texts(css(".chart-key li")) == ["not selected", "selected", "metabolism"]
}

// The boxes run from one that misses nearly all of a function to one that misses few.
test "however many there are of each, missed genes at their thickest are fainter than a lone hit" {
  set_time_limit(2m)
  genes = active_genes()
  (name, low) = each(
    ("hydrogen peroxide removal", 510),
    ("metabolism", 510),
    ("metabolism", 250),
    ("metabolism", 0),
    ("metabolism", -100),
  )
  selected = genes.filter(it => it.levels[6] >= F64(low) / 100.0)
  drawn = selected + genes.filter(it => it.functions.has(name) and it.levels[6] < F64(low) / 100.0)
  hits = selected.filter(it => it.functions.has(name)).sorted_by(it => -it.strength())
  (hit, time) = hits.first_items(20).filter_map(gene => (gene, try clear_time(gene, drawn)))[0]

  // Nothing that's selected goes below the box on day 12.
  tab = open_page("/?experiment=1&boxes=6.6.{low}.600.through&function={name}")
  tab.click(css("#lead-card input"))
  below = List.filled_by(60, step => {
    (x, y) = chart_pixel(tab, 6.0, min(F64(low) / 100.0 - 0.2, 0.5) - F64(step) / 30.0)
    Int(tab.color_at(css("#selected-curves"), x, y).a)
  })

  thickest = below.max() else 0
  alone = inks_along(tab, "#selected-curves", hit, time).map(ink => Int(ink.a)).max() else 0
  expect thickest > 30 and 3 * thickest <= 2 * alone
}
