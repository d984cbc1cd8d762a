// What each part of the page shows of a researcher's own experiment.
import test_tabs { css }
import ./page_helpers { boxes_shown, open_files, open_page, selected_count }

with test_tabs

test "her three times have no starting points, and a gene's lookalikes are still found" {
  tab = open_page()
  expect tab.count(css(".questions")) == 1
  open_files(tab)
  expect tab.count(css(".questions")) == 0
  tab.click("G1")
  tab.click("Select genes that respond like this")
  expect boxes_shown(tab) == ["+2.1 to +3.8, dry", "−0.8 to +0.8, +1 d"]
    and selected_count(tab) == "6"
  expect tab.texts(css("tbody button")) == ["G1", "G2", "G3", "G4", "G5", "G6"]
}
