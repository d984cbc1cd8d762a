import test_tabs { css }
import ../invented/experiment { invent }
import ../page_helpers { open_page }

with test_tabs

const field = "Find a gene or a function"

test "a gene is found by its name in any case, ahead of longer names, and is pinned" {
  tab = open_page()
  tab.type(field, " lhc1")
  expect tab.texts(css(".found"))[..2] == ["LHC1", "LHC10"]
  tab.press("enter")
  expect tab.texts(css("#trace-name")) == ["LHC1"] and tab.value(css("#finder")) == ""
}

test "a function is found by part of its name, and is followed" {
  tab = open_page()
  tab.type(field, "senes")
  tab.press("enter")
  expect tab.texts(css("#lead-card h2")) == ["leaf senescence"]
  tab.type(field, "zzz")
  expect tab.is_visible("Nothing has that name.")
}

test "a silent gene is found, but has no curve" {
  locus = invent(1).silent[0].locus
  tab = open_page()
  tab.type(field, locus)
  tab.press("enter")
  expect tab.is_visible(
    "{locus} had too few reads to measure, so it has no curve and isn't counted."
  )
  expect tab.count(css("#trace-name")) == 0
}
