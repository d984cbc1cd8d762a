// Files at the limits: 40,000 genes, 24 times of 3 replicates, 5,000 functions and 21 chromosomes.
import random
import test_tabs { css, role }
import ./own/small_files { gene_heading }
import ./page_helpers {
  boxes_shown, download_of, drag, follow, open_files, open_page, paste_list, selected_count,
}

with test_tabs

// Each function but the first ten has two parents, so there are a great many paths down.
fn largest_functions() -> Text {
  var text = "function,parent\n"
  for id in reverse 0..5000 {
    if id < 10 {
      text.add("function {id},\n")
    } else {
      text.add("function {id},function {id / 3}\nfunction {id},function {id / 2}\n")
    }
  }

  text
}

// A quarter of the genes rise eightfold from the seventh time to the twelfth, and those have the
// last 1,000 functions to themselves.
fn largest_genes(count: Size = 40_000) -> Text {
  var rng = random.new(1), text = Text(gene_heading)
  for time in 0..24 {
    text.add((if time < 16 { ",day {2 * time}" } else { ",+{12 * (time - 15)} hours" }).repeat(3))
  }

  for id in 0..count {
    rises = id % 4 == 0
    labels = List.filled_by(3, _ => if rises { 4000 + rng.below(1000) } else { rng.below(4000) })
    text.add("\nGene{id},,{id % 21 + 1},{800_000 - id / 21 * 400},")
    text.add(labels.map(label => "function {label}").join(";"))
    for sample in 0..72 {
      text.add(",{(200 + rng.below(100)) * if rises and 18 <= sample < 36 { 8 } else { 1 }}")
    }
  }

  text
}

test "files at the limits open, their times don't overlap, and a box can be drawn and moved" {
  set_time_limit(10m)
  tab = open_page()
  open_files(tab, genes: largest_genes(), functions: largest_functions())
  expect selected_count(tab) == "40,000" and tab.count(css(".chromosome")) == 21

  drag(tab, (7.0, 1.5), (9.0, 4.5), time_count: 24)
  expect boxes_shown(tab) == ["+1.5 to +4.5, day 14 to day 18"] and selected_count(tab) == "10,000"
  expect tab.count(css(".lead")) > 1000
  tab.click(role(:tab, "Hierarchy"))
  expect tab.count(role(:treeitem)) > 10

  tab.hover(css("h1"))
  drag(tab, (8.0, 3.0), (22.0, 3.0), time_count: 24)
  expect boxes_shown(tab) == ["+1.5 to +4.5, +72 hours to +96 hours"] and selected_count(tab) == "0"

  for width in [1440, 390] {
    tab.resize(width, 1000)
    names = tab.bounding_boxes(css(".time-chart .time-axis span"))
    expect names.size == 24 and not tab.overflows_horizontally(css("html"))
    for at in 1..24 {
      expect names[at].x >= names[at - 1].x + names[at - 1].width - 0.1
      expect not tab.overflows_horizontally(css(".time-chart .time-axis span:nth-child({at + 1})"))
    }
  }
}

test "a list of 40,000 entries is used, and gives the same tests as a box with its genes" {
  set_time_limit(10m)
  tab = open_page()
  open_files(tab, genes: largest_genes(), functions: largest_functions())
  paste_list(tab, List.filled_by(40_000, id => "GENE{39_999 - id}").join("\n"))
  expect tab.texts(css("#list-report")) == ["The list gave 40,000 genes. Every entry was used."]
  drag(tab, (7.0, 1.5), (9.0, 4.5), time_count: 24)
  expect selected_count(tab) == "10,000"
  by_box = download_of(tab, "tests")

  paste_list(
    tab,
    List.filled_by(40_000, id => if id % 4 == 0 { "gene{id}" } else { "x{id}" }).join(","),
  )
  expect boxes_shown(tab) == [] and selected_count(tab) == "10,000"
  expect tab.has_text(css("#list-report"), "30,000 entries weren't used")
  expect download_of(tab, "tests") == by_box
}

test "with one more gene they're refused, and the message gives the limit" {
  set_time_limit(10m)
  tab = open_page()
  open_files(tab, genes: largest_genes(count: 40_001), functions: largest_functions())
  expect tab.has_text(css("#refusal"), "line 40002: “Gene40000” passes the limit of 40,000 genes.")
}

test "among 5,000 tests, a function's q is corrected for all those that have no selected genes" {
  set_time_limit(10m)
  functions = "function,parent\n" + List.filled_by(5000, at => "F{at + 1},\n").join("")
  rows = List.filled_by(40_000, at => "G{at + 1},,,,F{at / 8 + 1},100,100,100\n")
  genes = "{gene_heading},a,b,c\n" + rows.join("")
  tab = open_page()
  open_files(tab, genes: genes, functions: functions)
  paste_list(tab, "G1 G2 G3 G4 G5 G6 G7 G8 G9 G10 G11 G12 G17 G18 G25")
  expect tab.texts(css("#test-summary")) == ["3 of 5,000 tested have q < 0.05"]
  expect tab.texts(css(".finding .name, .finding .hits, .finding .q"))
    == ["F1", "8 of 8", "2.0e-25", "F2", "4 of 8", "2.2e-9", "F3", "2 of 8", "0.0061"]
  follow(tab, "F4")
  expect tab.texts(css("#verdict")) == ["Could be chance p = 0.0030, and q = 1.0 after 5,000 tests"]
}
