// Changes the selection in each way that the page offers, and compares the results with the plain
// model. This is what checks that each rule is given the last one's answer, and never a stale one.
import test_tabs { BrowserTab, TestColor, css, role, wait }
import ./page_helpers {
  follow, leads_shown, open_page, paste_list, purple_bars, selected_count, start_drag,
}
import ./plain_model {
  Analysis, PlainBox, active_genes, analyze, deep_drought, first_analysis, is_q_shown_as,
  is_shown_as, plain_box,
}

with test_tabs

// This only looks, so it can be used in the middle of a drag.
fn check_charts(tab: BrowserTab, plain: Analysis) {
  expect selected_count(tab) == plain.selected.size.with_commas()
  expect tab.attribute(css("#heat-map canvas"), "aria-label")
    == "A heat map of {plain.selected.size.with_noun("gene")}"
  significant = plain.tests.count(it => it.q < 0.05)
  folding = if significant == plain.leads.size {
    ""
  } else {
    ", folded into {plain.leads.size.with_noun("lead")}"
  }

  expect tab.texts(css("#test-summary"))
    == ["{significant} of {plain.tests.size} tested have q < 0.05{folding}"]

  leads = plain.leads.map(lead => plain.test_of(lead.name))
  expect tab.texts(css(".lead > .finding .name")) == leads.map(it => it.name)
  expect tab.texts(css(".lead > .finding .hits")) == leads.map(it => "{it.hits} of {it.members}")
  for at, q in tab.texts(css(".lead > .finding .q")) { expect is_q_shown_as(leads[at].q, q) }
}

fn check_followed(tab: BrowserTab, plain: Analysis, name: Str) {
  followed = plain.test_of(name)
  expect tab.texts(css("#lead-card h2")) == [name]
    and purple_bars(tab).values().sum() == followed.hits
  expect tab.texts(css("#evidence b")) == ["{followed.hits} of {plain.selected.size.with_commas()}"]
  expect tab.texts(css("#verdict .badge"))
    == [if followed.q < 0.05 { "Significant" } else { "Could be chance" }]
  expect tab.count(css("#verdict .success")) == Int(followed.q < 0.05)
  [_, _, p, _, _, _, q, _, tests, _] = tab.texts(css("#verdict"))[0]
      .replace(",", "")
      .words()
      .list()
      .last_items(10)
    else panic("the verdict is too short")
  expect is_shown_as(followed.p, p)
    and is_q_shown_as(followed.q, q)
    and tests == "{plain.tests.size}"
}

fn check_page(tab: BrowserTab, plain: Analysis, followed: Str) {
  check_charts(tab, plain)
  check_followed(tab, plain, followed)
  expect leads_shown(tab) == plain.leads
  expect tab.texts(css("#gene-count")) == [plain.selected.size.with_noun("gene")]
}

const starting_points: List<(Text, List<PlainBox>)> = [
  ("Early alarm", [plain_box(1, 2, 1.5, 4.0)]),
  ("Shuts down", [plain_box(5, 7, -5.4, -2.8)]),
  ("Pauses, then overshoots", [plain_box(2, 3, -3.3, -1.2), plain_box(9, 10, 0.9, 2.8)]),
  ("Bursts on rewatering", [plain_box(5, 6, -0.9, 0.6), plain_box(7, 8, 1.9, 5.2)]),
  ("Stays up afterward", [plain_box(5, 6, 1.2, 3.8), plain_box(10, 11, 1.4, 3.8)]),
  ("Rises in deep drought", deep_drought),
]

test "every starting point gives the plain model's leads, and follows the best" {
  set_time_limit(2m)
  seed = each(1, 9999)
  tab = open_page("/?experiment={seed}&boxes=")
  for (label, boxes) in starting_points {
    tab.click(label)
    plain = analyze(seed, boxes, 70)
    check_page(tab, plain, plain.leads[0].name)
  }
}

test "the results keep up with a drag before it ends, and go back if it's abandoned" {
  set_time_limit(2m)
  tab = open_page()
  start_drag(tab, (8.0, 2.0), (8.0, 5.0))
  during = analyze(1, deep_drought + [plain_box(8, 8, 2.0, 5.0)], 70)
  check_charts(tab, during)
  check_followed(tab, during, during.leads[0].name)

  tab.press("escape")
  tab.pointer_up()
  before = first_analysis()
  expect during.selected.size < before.selected.size
  check_page(tab, before, before.leads[0].name)
}

// Samples the canvases down day 12, and reads the strip and the hierarchy.
fn pictures(tab: BrowserTab) -> (List<TestColor>, List<Text>) {
  colors = ["#selected-curves", "#heat-map canvas"].flat_map(canvas => {
    frame = tab.bounding_box(css(canvas))
    List.filled_by(20, step => {
      tab.color_at(css(canvas), frame.width * 6.5 / 12.0, frame.height * (F64(step) + 0.5) / 20.0)
    })
  })

  (colors, tab.texts(css("#stretch")) + tab.texts(role(:treeitem)).first_items(1))
}

test "every picture is already what it will be when the drag ends" {
  tab = open_page()
  tab.click(role(:tab, "Hierarchy"))

  // With one function followed throughout, only the selection can cause a redrawing.
  follow(tab, "response to stress")
  before = pictures(tab)
  start_drag(tab, (8.0, 2.0), (8.0, 5.0))
  during = pictures(tab)
  tab.pointer_up()
  expect during == pictures(tab) and during.0 != before.0 and during.1 != before.1
}

test "after following another function, the pictures are those of a fresh page" {
  // In two columns, a card of another height would resize the heat map, which repaints it anyway.
  tab = open_page()
  tab.resize(900, 1000)
  before = pictures(tab)
  follow(tab, "metabolism")
  wait(1s)
  after = pictures(tab)
  fresh = open_page(tab.address())
  fresh.resize(900, 1000)
  expect after != before and after == pictures(fresh)
}

test "the genes that respond like one are those inside all eleven of its boxes" {
  tab = open_page()
  follow(tab, "starch breakdown")
  tab.type("Find a gene or a function", "DHN2")
  tab.press("enter")
  tab.click("Select genes that respond like this")

  gene = active_genes().first_where(it => it.gene.name() == "DHN2") else panic("it's active")
  around = List.filled_by(11, at => {
    tenths = gene.levels[at + 1] * 10.0
    plain_box(at + 1, at + 1, (tenths.floor() - 8.0) / 10.0, (tenths.ceil() + 8.0) / 10.0)
  })

  plain = analyze(1, around, 70)
  check_charts(tab, plain)
  expect plain.selected.size < analyze(1, around[..10], 70).selected.size
  expect tab.count(css("#lead-card button", text: "Back to best lead")) == 0
}

test "the results stay right through a session that mixes every kind of change" {
  set_time_limit(2m)
  name = "starch breakdown"
  tab = open_page()
  follow(tab, name)
  tab.type("Overlap needed to fold", "50")
  check_page(tab, analyze(1, deep_drought, 50), name)

  tab.type("How a curve meets box 1", "stays inside")
  strict = [PlainBox { ..deep_drought[0], stays_inside: true }, deep_drought[1]]
  check_page(tab, analyze(1, strict, 50), name)

  tab.click("Next experiment")
  check_page(tab, analyze(2, strict, 50), name)

  tab.click("Remove box 2")
  tab.type("Overlap needed to fold", "95")
  check_page(tab, analyze(2, strict[..1], 95), name)

  for _ in 0..2 { tab.click("Undo") }
  check_page(tab, analyze(1, strict, 95), name)

  tab.press("ctrl+shift+z")
  tab.click("Back to best lead")
  last = analyze(2, strict, 95)
  check_page(tab, last, last.leads[0].name)
}

test "a list gives the plain model's results, alone, in a drag and under a starting point" {
  set_time_limit(2m)
  names = ["DHN", "LEA", "GOLS", "APX"].flat_map(family => List.filled_by(60, at => "{family}{at}"))
  list = names + List.filled_by(200, at => "DR2G{at.zero_pad(4)}")
  tab = open_page()
  paste_list(tab, list.join(" "))
  alone = analyze(1, [], 70, list: list)
  check_page(tab, alone, alone.leads[0].name)

  start_drag(tab, (8.0, 2.0), (8.0, 5.0))
  check_charts(tab, analyze(1, [plain_box(8, 8, 2.0, 5.0)], 70, list: list))
  tab.pointer_up()

  tab.click("Rises in deep drought")
  narrowed = analyze(1, deep_drought, 70, list: list)
  expect narrowed.selected.size < min(alone.selected.size, 204)
  check_page(tab, narrowed, narrowed.leads[0].name)
}

test "a function that would pass by its p alone is called chance once it's corrected" {
  plain = analyze(1, [plain_box(1, 2, 1.5, 4.0)], 70)
  lucky = plain.tests.first_where(it => it.p < 0.05 and it.q >= 0.05) else panic("there's one")
  tab = open_page()
  tab.click("Early alarm")
  follow(tab, lucky.name)
  check_page(tab, plain, lucky.name)
}
