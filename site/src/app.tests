import test_tabs { css, open_tab }
import ./invented/experiment { invent }
import ./plain_model { active_genes }

with test_tabs

test "a starting point selects the active genes that pass through its box" {
  study = invent(1)
  early = study.curves.count(it => max(it[1], it[2]) >= 150 and min(it[1], it[2]) <= 400)
  tab = open_tab("/")
  tab.click("Early alarm")
  expect tab.texts(css(".tally"))
    == ["{early} of {study.background.size.with_commas()} active genes"]
  expect tab.texts(css(".starting-points [aria-pressed=true]")) == ["Early alarm"]
}

test "the heading says how many genes were left out of the background" {
  silent = 6000 - active_genes().size
  expect open_tab("/").texts(css("#experiment")) == [
    "Invented experiment 1: 6,000 genes, of which {silent.with_commas()} were silent and are left out",
  ]
}

test "it fits a phone, a tablet and a small laptop" {
  tab = open_tab("/")
  for width in [340, 768, 1024] {
    tab.resize(width, 800)
    expect not tab.overflows_horizontally(css("html"))
  }
}

test "random use doesn't break it" {
  set_time_limit(5m)
  open_tab("/").run_random_steps(60)
}
