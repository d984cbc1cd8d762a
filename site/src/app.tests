import test_tabs { css, open_tab }
import ./invented/experiment { invent }
import ./page_helpers { boxes_shown, drag, open_page, selected_count }
import ./plain_model { active_genes }

with test_tabs

test "a starting point selects the active genes that pass through its box" {
  study = invent(1)
  early = study.curves.count(it => max(it[1], it[2]) >= 150 and min(it[1], it[2]) <= 400)
  tab = open_tab("/")
  tab.click("Early alarm")
  expect tab.texts(css(".tally"))
    == ["{early} of {study.background.size.with_commas()} active genes"]
  expect tab.texts(css(".starting-points [aria-pressed=true]")) == ["Early alarm"]
}

test "the heading says how many genes were left out of the background" {
  silent = 6000 - active_genes().size
  expect open_tab("/").texts(css("#experiment")) == [
    "Invented experiment 1: 6,000 genes, of which {silent.with_commas()} were silent and are left out",
  ]
}

test "the example in README.md gives the figures that it says" {
  tab = open_page()
  expect boxes_shown(tab).size == 2 and tab.texts(css(".tally")) == ["204 of 4,625 active genes"]
  tab.click("Clear")
  drag(tab, (5.0, -3.0), (6.0, -5.0))
  expect boxes_shown(tab) == ["−5.0 to −3.0, day 10 to day 12"] and selected_count(tab) == "162"
  expect tab.texts(css("#test-summary")) == ["10 of 150 tested have q < 0.05, folded into 8 leads"]
  expect tab.texts(css(".finding"))[0] == "photosynthesis 60 of 273 6.3× 4.4e-32"

  tab.click(css(".lead:nth-child(2) > .finding"))
  expect tab.texts(css("#lead-card h2, #evidence, #verdict, #gene-card h2")) == [
    "light reactions",
    "It covers 37 of 162 selected genes, and 158 of all 4,625 active ones. Chance would give about 5.5.",
    "Significant p = 1.1e-21, and q = 8.6e-20 after 150 tests",
    "LHC19",
  ]
}

test "it fits a phone, a tablet and a small laptop" {
  tab = open_tab("/")
  for width in [340, 768, 1024] {
    tab.resize(width, 800)
    expect not tab.overflows_horizontally(css("html"))
  }
}

test "random use doesn't break it" {
  set_time_limit(5m)
  open_tab("/").run_random_steps(60)
}
