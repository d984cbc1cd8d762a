import test_tabs { css, role }
import ../page_helpers { boxes_shown, drag, open_page }
import ../plain_model {
  active_genes, first_analysis, is_q_shown_as, is_shown_as, plain_leads, plain_outcome,
  rises_in_deep_drought,
}

with test_tabs

test "the list of tests has the leads, the folded labels and the failures alike" {
  analysis = first_analysis()
  tab = open_page()
  tab.click(role(:tab, "Every test"))
  expect tab.is_visible("All {analysis.tests.size} count in the correction")
  for (name, outcome) in [
    ("starch breakdown", "lead"),
    ("peroxidase activity", "folded under hydrogen peroxide removal"),
    ("circadian rhythm", "not significant"),
  ] {
    plain = analysis.test_of(name)
    tab.type("Search the tests", name)
    cells = tab.texts(css("tbody td")).filter(text => not text.is_empty())
    expect cells[2..5] == ["{plain.hits}", "{plain.members}", plain.expected.to_fixed(1)]
    expect is_shown_as(plain.p, cells[5])
      and is_q_shown_as(plain.q, cells[6])
      and tab.texts(css("tbody button, .outcome")) == [name, outcome]
  }

  tab.click(css("tbody button"))
  expect tab.texts(css("#lead-card h2")) == ["circadian rhythm"]
}

test "the list of tests starts with the best, and its outcomes follow the slider" {
  tests = first_analysis().tests
  tab = open_page()
  tab.click(role(:tab, "Every test"))
  for percent in [70, 45] {
    tab.type("Overlap needed to fold", "{percent}")
    leads = plain_leads(tests, percent)
    cells = tab.texts(css("tbody td"))
    for at, plain in tests[..10] {
      expect cells[7 * at..7 * at + 2]
        == ["{at + 1}", "{plain.name} {plain_outcome(plain.name, leads)}"]
    }
  }
}

test "every row of the hierarchy keeps up with the selection" {
  background = active_genes(seed: 2)
  tab = open_page()
  tab.click(role(:tab, "Hierarchy"))
  tab.click("Next experiment")
  rows = tab.texts(role(:treeitem))
  expect rows.size >= 9
  for row in rows {
    words = row.words().list()
    name = words[..words.size - 4].join(" ")
    members = background.filter(gene => gene.functions.has(name))
    expect row
      == "{name} {members.count(rises_in_deep_drought)} of {members.size.with_commas()} selected"
  }
}

test "the hierarchy opens at the followed function, and counts a gene once at each level" {
  background = active_genes()
  tab = open_page()
  tab.click(role(:tab, "Hierarchy"))
  rows = tab.texts(role(:treeitem)).map(text => text.replace(" ", ""))
  for name in ["response to stress", "response to salt", "osmotic adjustment"] {
    members = background.filter(gene => gene.functions.has(name))
    expect rows.has(
      "{name} {members.count(rises_in_deep_drought)} of {members.size.with_commas()} selected".replace(
        " ",
        "",
      )
    )
  }

  tab.click(css("[role=treeitem] *", text: "response to salt"))
  expect tab.texts(css("#lead-card h2")) == ["response to salt"]
}

test "the hierarchy doesn't scroll the page as a drag changes the best lead" {
  tab = open_page()
  tab.resize(1440, 700)
  tab.click(role(:tab, "Hierarchy"))
  tab.click("Clear")
  tab.hover(css("h1"))
  chart = tab.bounding_box(css("#box-layer"))
  drag(tab, (5.0, -3.0), (6.0, -5.0))
  expect tab.texts(css("#lead-card h2")) == ["photosynthesis"]
  expect tab.bounding_box(css("#box-layer")) == chart
  expect boxes_shown(tab) == ["−5.0 to −3.0, day 10 to day 12"]
}

test "a closed branch of the hierarchy opens with a click, and then so does one inside it" {
  tab = open_page()
  tab.click(role(:tab, "Hierarchy"))
  for name in ["signaling", "hormone signaling", "auxin response"] {
    tab.click(css("[role=treeitem] *", text: name))
    expect tab.texts(css("#lead-card h2")) == [name]
  }
}
