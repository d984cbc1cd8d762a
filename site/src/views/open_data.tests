import test_tabs { BrowserTab, css, role, wait }
import ../own/small_files { small_functions, small_genes }
import ../page_helpers {
  both_downloads, boxes_shown, downloaded_rows, follow, give_files, open_files, open_page,
  selected_count,
}

with test_tabs

// Returns the download's heading, and its rows for G1, G7 and G22.
fn three_genes(tab: BrowserTab) -> List<Text> {
  rows = downloaded_rows(tab, "genes")
  [0, 1, 7, 21].map(at => rows[at].join(","))
}

test "the small files open corrected, with no boxes and nothing followed or pinned" {
  tab = open_page()
  follow(tab, "starch breakdown")
  tab.click("DHN1")
  tab.click("Open your data")
  expect tab.is_checked("Correct for sequencing depth") and tab.is_disabled("Open")
  give_files(tab)
  expect tab.count(role(:dialog)) == 0
  expect tab.texts(css("#experiment"))
    == ["leaves.csv: 22 genes, of which 1 was silent and is left out"]
  expect selected_count(tab) == "21" and boxes_shown(tab) == []
  expect tab.count(css("#lead-card h2, #gene-card h2")) == 0
  expect three_genes(tab) == [
    "locus,name,chromosome,kilobase,labels,log2 at wet,log2 at dry,log2 at +1 d",
    "G1,G1,2A,500,dehydrins; drying,0.00,2.99,0.00",
    "G7,G7,7B,700000,growth,0.00,0.00,0.00",
    "G22,G22,,,,0.00,-3.45,-3.45",
  ]
  expect tab.downloads()[0].name == "drought-own-genes.csv"
}

fn as_windows_tabs(text: Str) -> Text { "\u{feff}" + text.replace(",", "\t").replace("\n", "\r\n") }

test "they open uncorrected, and the same with tabs, Windows line ends and a byte-order mark" {
  (genes, functions) = each(
    (small_genes(), Text(small_functions)),
    (as_windows_tabs(small_genes()), as_windows_tabs(small_functions)),
  )
  tab = open_page()
  open_files(tab, genes: genes, functions: functions, corrects_depth: false)
  expect three_genes(tab)[1..3]
    == ["G1,G1,2A,500,dehydrins; drying,0.00,3.05,-0.58", "G7,G7,7B,700000,growth,0.00,0.00,-0.58"]
}

test "a refusal gives its file, line and value, and changes nothing" {
  tab = open_page()
  before = (tab.screen(), tab.address())
  for (genes, functions, reason) in [
    (
      small_genes().replace("G2,", "G1,"),
      Text(small_functions),
      "genes file, leaves.csv, line 3: The locus “G1” is already on line 2.",
    ),
    (
      small_genes().replace("G7,,7B,700000,growth,100", "G7,,7B,700000,growth,1.5"),
      small_functions,
      "genes file, leaves.csv, line 8: The reads “1.5” aren't a whole number from 0 to a billion.",
    ),
    (
      small_genes().replace("G7,,7B,700000,growth", "G7,,7B,700000,grwoth"),
      small_functions,
      "genes file, leaves.csv, line 8: The label “grwoth” isn't listed as a function.",
    ),
    (
      small_genes(),
      "{small_functions}stress,dehydrins",
      "functions file, go.csv, line 8: The parent “dehydrins” makes “stress” include itself.",
    ),
  ] {
    open_files(tab, genes: genes, functions: functions)
    expect tab.texts(css("#refusal")) == ["Nothing was opened. In the {reason}"]
    tab.click("Cancel")
    expect (tab.screen(), tab.address()) == before
    expect selected_count(tab) == "204" and tab.is_disabled("Undo")
  }
}

test "a file that isn't UTF-8 is refused, and another can be dropped in its place" {
  tab = open_page()
  open_files(tab, genes: "")
  for (name, bytes) in [
    ("sheet.xlsx", [u8(0x50), 0xff].list()),
    ("good.csv", small_genes().into_bytes()),
  ] {
    tab.add_file(name, "text/csv", bytes)
    tab.drop_files(css(".chooser:first-of-type"), [name])
    tab.click("Open")
    wait(1s)
    expect tab.has_text(css("body"), "sheet.xlsx couldn't be read") == (name == "sheet.xlsx")
  }

  expect tab.has_text(css("#experiment"), "good.csv: 22 genes")
}

test "experiment 1, downloaded and opened uncorrected, gives the same results" {
  set_time_limit(2m)
  tab = open_page()
  invented = both_downloads(tab)
  tab.click("Open your data")
  tab.click("experiment 1's genes file")
  tab.click("its functions file")
  tab.click("Cancel")
  [_, _, genes, functions] = tab.downloads() else panic("there are four downloads")
  expect (genes.name, functions.name) == ("example-1-genes.csv", "example-1-functions.csv")

  open_files(tab, genes: genes.text(), functions: functions.text(), corrects_depth: false)
  expect tab.has_text(css("#experiment"), "leaves.csv: 6,000 genes, of which 1,375 were silent")
  tab.click("Rises in deep drought")
  expect selected_count(tab) == "204"
  expect tab.texts(css("#test-summary")) == ["19 of 150 tested have q < 0.05, folded into 8 leads"]
  expect both_downloads(tab) == invented
}
