import test_tabs { css }
import ../own/small_files { gene_heading }
import ../page_helpers { boxes_shown, open_files, open_page, selected_count }
import ../plain_model { plain_times }

with test_tabs

const button = "Select genes that respond like this"

test "at the invented twelve times, a gene that only rises on days 6 and 8 is like no flat one" {
  var genes = "{gene_heading},{plain_times.join(",")}\n"
  for (locus, reads) in List.filled_by(20, at => ("F{at}", 100)) + [("S", 3200), ("O", 3)] {
    genes.add("{locus},,,,growth,100,100,100,{reads},{reads},100,100,100,100,100,100,100\n")
  }

  tab = open_page()
  open_files(tab, genes: genes)
  tab.click("S")
  tab.click(button)
  expect selected_count(tab) == "1" and tab.texts(css("tbody button")) == ["S"]
}

test "in experiment 1, no other gene responds like Dr3g1011" {
  tab = open_page("/?experiment=1&boxes=&gene=Dr3g1011")
  tab.click(button)
  expect selected_count(tab) == "1" and boxes_shown(tab).size == 11
  expect tab.texts(css("tbody td"))[1] == "Dr3g1011"
}

test "the genes that respond like DHN2 give leads, and a reload keeps them" {
  tab = open_page()
  tab.type("Find a gene or a function", "DHN2")
  tab.press("enter")
  tab.click(button)
  expect selected_count(tab) == "66" and boxes_shown(tab).size == 11
  expect tab.texts(css("#test-summary")) == ["14 of 150 tested have q < 0.05, folded into 7 leads"]
  expect tab.texts(css(".finding .name, .finding .hits, .finding .q"))[..3]
    == ["starch breakdown", "10 of 53", "3.1e-7"]
  tab.reload()
  expect selected_count(tab) == "66"
}
