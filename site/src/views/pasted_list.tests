import csv
import test_tabs { BrowserTab, css, role }
import ../invented/experiment { invent }
import ../own/small_files { small_genes }
import ../page_helpers {
  both_downloads, boxes_shown, leads_shown, list_shown, open_files, open_page, paste_list,
  selected_count, six_dehydrins,
}
import ../plain_model { PlainLead }

with test_tabs

fn genes_shown(tab: BrowserTab) -> List<Text> { tab.texts(css("tbody button")).sorted() }
fn report(tab: BrowserTab) -> List<Text> { tab.texts(css("#list-report p, #list-report li")) }
fn refusal(tab: BrowserTab) -> List<Text> { tab.texts(css("#list-refusal p, #list-refusal li")) }

test "the downloaded genes, listed last first, give the same tests and leads as their boxes" {
  tab = open_page()
  leads = leads_shown(tab)
  by_boxes = both_downloads(tab)
  loci = csv.rows(by_boxes[0], ',')[1..].map(row => row[0])
  paste_list(tab, loci.reversed().join("\n"))
  expect boxes_shown(tab) == [] and tab.texts(css(".tally")) == ["204 of 4,625 active genes"]
  expect tab.texts(css("#test-summary")) == ["19 of 150 tested have q < 0.05, folded into 8 leads"]
  expect leads_shown(tab) == leads
  expect both_downloads(tab) == by_boxes
}

test "names and loci select their genes, whatever their capitals and separators" {
  tab = open_page()
  paste_list(tab, six_dehydrins)
  expect genes_shown(tab) == ["DHN1", "DHN2", "DHN3", "DHN4", "DHN5", "DHN6"]
  expect list_shown(tab) == "List of 6 genes" and tab.is_focused("Paste a list")
  expect report(tab) == ["The list gave 6 genes. Every entry was used."]
  expect tab.attribute(css("#heat-map canvas"), "aria-label") == "A heat map of 6 genes"
  expect tab.texts(css("#test-summary")) == ["2 of 150 tested have q < 0.05, folded into 1 lead"]
  expect tab.texts(css(".hits")) == ["6 of 59"]
  expect tab.has_text(css("#verdict"), "p = 3.3e-12, and q = 5.0e-10")
  expect leads_shown(tab)
    == [PlainLead { name: "cellular response to drying", folded: ["desiccation tolerance"] }]
}

test "a starting point narrows the list, and using and removing it are each one step" {
  tab = open_page()
  opening_boxes = boxes_shown(tab)
  paste_list(tab, six_dehydrins)
  tab.click("Rises in deep drought")
  expect genes_shown(tab) == ["DHN1", "DHN2", "DHN4", "DHN5", "DHN6"]
  expect tab.texts(css(".finding .name, .finding .hits, .finding .q"))
    == ["cellular response to drying", "5 of 59", "4.3e-8"]
  expect list_shown(tab) == "List of 6 genes"

  tab.click("Remove the list")
  expect selected_count(tab) == "204" and list_shown(tab) is none and report(tab) == []
  for count in ["5", "6", "204"] {
    tab.click("Undo")
    expect selected_count(tab) == count
  }

  expect boxes_shown(tab) == opening_boxes and list_shown(tab) is none and tab.is_disabled("Undo")
  for count in ["6", "5", "204"] {
    tab.click("Redo")
    expect selected_count(tab) == count
  }
}

test "the entries that weren't used are named, and a new list replaces the last" {
  tab = open_page()
  paste_list(tab, six_dehydrins)
  paste_list(tab, "DHN1 AT5G52310 DHN999")
  expect genes_shown(tab) == ["DHN1"] and list_shown(tab) == "List of 1 gene"
  expect report(tab) == [
    "The list gave 1 gene. 2 entries weren't used:",
    "“AT5G52310” is unknown",
    "“DHN999” is unknown",
  ]
}

test "only the first 20 unused entries are named, and a silent gene is told from an unknown one" {
  (count, words) = each(
    (20, "20 entries weren't used:"),
    (21, "21 entries weren't used. These are the first 20:"),
    (1200, "1,200 entries weren't used. These are the first 20:"),
  )
  silent = invent(1).silent[0].locus
  unknown = List.filled_by(count - 1, at => "x{at}")
  tab = open_page()
  paste_list(tab, "{silent} DHN1 {unknown.join(" ")}")
  expect report(tab)
    == ["The list gave 1 gene. {words}", "“{silent}” is silent, with too few reads"]
      + unknown[..19].map(entry => "“{entry}” is unknown")
}

test "a list with nothing to use says so, and changes nothing" {
  tab = open_page()
  paste_list(tab, "AT5G52310")
  expect refusal(tab) == [
    "There's nothing to use, so nothing has changed. 1 entry wasn't used:",
    "“AT5G52310” is unknown",
  ]
  tab.type("Loci or names", "")
  expect refusal(tab) == []
  tab.click("Use this list")
  expect refusal(tab) == ["There's nothing to use, so nothing has changed. The list is blank."]
  tab.click("Cancel")
  expect boxes_shown(tab).size == 2 and selected_count(tab) == "204" and tab.is_disabled("Undo")
}

test "a list works in her own experiment, where a gene may have no position" {
  tab = open_page()
  open_files(tab)
  paste_list(tab, "g1 g2 g3 g4 g5 g22")
  expect tab.texts(css(".tally")) == ["6 of 21 active genes"]
  expect tab.texts(css("#left-off")) == ["Leaves off 1 selected gene with no position"]
  expect tab.texts(css(".finding .name, .finding .hits, .finding .q"))
    == ["dehydrins", "5 of 6", "0.0021"]
}

test "with a list and no lead, the advice is only to widen a box if that could add a gene" {
  loci = invent(1).background.map(gene => gene.locus)
  (text, point, count, advice) = each(
    ("DHN1 AT5G52310 DHN999", "", "1", "So few genes seldom give a lead. Try a longer list."),
    ("DHN1", "Rises in deep drought", "1", "So few genes seldom give a lead. Try a longer list."),
    (
      "DHN1 DHN3",
      "Rises in deep drought",
      "1",
      "So few genes seldom give a lead. Widen a box, or remove one.",
    ),
    (
      "DHN1",
      "Shuts down",
      "0",
      "No listed gene's curve passes through every box. Widen one, or remove one.",
    ),
    (loci[..29].join(" "), "", "29", "So few genes seldom give a lead. Try a longer list."),
    (
      loci[..30].join(" "),
      "",
      "30",
      "Nothing in this list is more common than chance could explain.",
    ),
    (
      loci.join(" "),
      "",
      "4,625",
      "The list has every active gene, so nothing can stand out. Try a shorter list.",
    ),
  )
  tab = open_page()
  paste_list(tab, text)
  if not point.is_empty() { tab.click(point) }
  expect selected_count(tab) == count and tab.texts(css(".function-chart .empty")) == [advice]
}

test "with a list, nothing says to draw a box, or that the boxes miss a gene" {
  tab = open_page()
  tab.click(css("#lead-card input"))
  for words in ["draw a box", "the boxes miss"] { expect tab.has_text(css("body"), words) }
  paste_list(tab, six_dehydrins)
  for words in ["draw a box", "the boxes miss"] { expect not tab.has_text(css("body"), words) }
  expect tab.is_checked("Also draw the 53 genes that the selection misses")
  expect tab.texts(css(".chart-key .missed")) == ["its genes that the selection misses"]
}

test "the page's shortcuts leave the list's field alone" {
  tab = open_page()
  tab.click("Add box")
  tab.click("Paste a list")
  for key in ["/", "?", "ctrl+z"] { tab.press(key) }
  expect tab.is_focused("Loci or names") and tab.count(role(:dialog)) == 1
  expect boxes_shown(tab).size == 3
}

fn open_aquaporins() -> BrowserTab {
  var genes = small_genes()
  for (number, name) in List.filled_by(6, at => (at + 1, "PIP2;{at + 1}"))
      + [(7, "PIP2"), (21, "TIP1;1")] {
    genes = genes.replace("G{number},,", "G{number},{name},")
  }

  tab = open_page()
  open_files(tab, genes: genes)
  tab
}

fn loci_shown(tab: BrowserTab) -> List<Text> { tab.texts(css("tbody td:nth-child(2)")).sorted() }

test "names that have a semicolon select their own genes" {
  tab = open_aquaporins()
  paste_list(tab, "PIP2;1\nPIP2;2\nPIP2;3\nPIP2;4\nPIP2;5\nPIP2;6")
  expect loci_shown(tab) == ["G1", "G2", "G3", "G4", "G5", "G6"]
  expect report(tab) == ["The list gave 6 genes. Every entry was used."]
  expect tab.texts(css(".finding .name, .finding .hits, .finding .q"))
    == ["dehydrins", "6 of 6", "2.3e-5"]
}

test "a semicolon still separates entries, unless it's inside a name that the experiment has" {
  (text, loci, unused) = each(
    ("pip2;1; PIP2;2;", "G1 G2", ""),
    ("G8;G9 TIP1;1", "G8 G9", "“TIP1;1” is silent, with too few reads"),
    ("PIP2;9", "G7", "“9” is unknown"),
  )
  tab = open_aquaporins()
  paste_list(tab, text)
  expect loci_shown(tab).join(" ") == loci and report(tab)[1..].join(" ") == unused
}
