// Links to a researcher's own experiment, which have to wait for her files.
import test_tabs { BrowserTab, css, role, wait }
import ../own/small_files { small_functions, small_genes }
import ../page_helpers {
  boxes_shown, follow, give_files, leads_shown, list_shown, open_files, open_page, paste_list,
  selected_count,
}
import ../plain_model { PlainLead }

with test_tabs

const link = "/?experiment=own&boxes=1.1.200.400.through&gene=G1"

fn is_asking(tab: BrowserTab) -> Bool {
  tab.is_visible("This link needs its files") and tab.count(css(".dashboard, #finder")) == 0
}

test "a link asks for the files, shows no results until then, and restores the rest" {
  tab = open_page(link)
  wait(1s)
  expect is_asking(tab) and tab.address() == link and not tab.screen().contains("That link")
  give_files(tab)
  expect not is_asking(tab) and tab.address() == link and not tab.screen().contains("That link")
  expect tab.texts(css(".tally")) == ["6 of 21 active genes"] and tab.is_visible("Unpin G1")
  expect tab.texts(css("#test-summary")) == ["4 of 5 tested have q < 0.05, folded into 1 lead"]
  expect tab.texts(css(".lead .hits")) == ["6 of 6"]
  expect tab.texts(css("#verdict")) == ["Significant p = 1.8e-5, and q = 2.3e-5 after 5 tests"]
  expect leads_shown(tab)
    == [PlainLead { name: "dehydrins", folded: ["protection", "drying", "stress"] }]
}

test "a link warns of each part that doesn't fit the files, and opens the rest" {
  (part, warning) = each(
    ("boxes=4.6.250.560.through", "boxes don't fit these files, so none is drawn."),
    ("boxes=1.1.0.9.inside_2.3.0.9.inside", "boxes don't fit these files, so none is drawn."),
    ("function=metabolism", "function isn't in these files, so it isn't followed."),
    ("gene=Dr4g0465", "gene is unknown, so it isn't pinned."),
    ("gene=G21", "gene, G21, is silent, so it has no curve and isn't pinned."),
    ("depth=un", "choice about depth is damaged, so the correction is ticked."),
  )
  tab = open_page("/?experiment=own&{part}&fold=45")
  give_files(tab)
  expect tab.is_visible("That link's {warning}") and selected_count(tab) == "21"
  expect tab.address() == "/?experiment=own&boxes=&fold=45"
}

test "a reload restores everything, with the choice about depth, whatever her names are" {
  corrects_depth = each(true, false)
  (function, locus) = ("A&B = 5% #1 + é", "G1&fold=45")
  genes = small_genes().replace("growth", function).replace("G1,", "{locus},")
  functions = small_functions.replace("growth", function)
  tab = open_page()
  open_files(tab, genes: genes, functions: functions, corrects_depth: corrects_depth)
  tab.click(locus)
  tab.click("Add box")
  follow(tab, function)
  tab.type("Overlap needed to fold", "100")
  before = (tab.texts(css(".dashboard")), tab.address())
  expect before.1.starts_with("/?experiment=own&")
    and boxes_shown(tab) == ["−1.0 to +1.0, dry to +1 d"]

  tab.reload()
  expect is_asking(tab) and tab.is_checked("Correct for sequencing depth") == corrects_depth
  give_files(tab, genes: genes, functions: functions)
  expect (tab.texts(css(".dashboard")), tab.address()) == before
}

test "a link outlasts a refusal, a visit to an invented experiment and an Undo of the opening" {
  tab = open_page(link)
  give_files(tab, genes: "locus")
  expect is_asking(tab) and tab.count(css("#refusal")) == 1 and tab.is_disabled("Undo")
  tab.click("Invented experiment")
  expect selected_count(tab) == "204"
  tab.click("Undo")
  expect is_asking(tab) and tab.address() == link
  give_files(tab)
  tab.click("Clear")
  for _ in 0..2 { tab.click("Undo") }
  expect is_asking(tab) and tab.address() == link
  tab.click("Redo")
  expect selected_count(tab) == "6"
}

test "a link that's left for an invented experiment keeps only its slider and its checkbox" {
  tab = open_page(
    "/?experiment=own&boxes=1.1.200.400.through&depth=uncorrected&function=growth&fold=45&gene=G1"
  )
  tab.click("Invented experiment")
  expect selected_count(tab) == "204" and tab.texts(css(".likeness b")) == ["45%"]

  tab.click("Open your data")
  give_files(tab)
  expect boxes_shown(tab) == [] and not tab.screen().contains("That link")
  expect tab.count(css("#lead-card h2, #gene-card h2")) == 0
  expect tab.address() == "/?experiment=own&boxes=&depth=uncorrected&fold=45"
}

const levels_warning = "The link has the boxes, which can give away a gene's levels, as they do after “Select genes that respond like this”."

test "copying a link warns that its boxes can give away a gene's levels, and so does the guide" {
  tab = open_page()
  open_files(tab)
  tab.click("G1")
  tab.click("Select genes that respond like this")
  tab.click("Copy link")
  expect (tab.copied() else "").ends_with("boxes=1.1.210.380.inside_2.2.-80.80.inside&gene=G1")
  expect tab.is_visible(levels_warning)
  tab.click("How it works")
  expect tab.has_text(role(:dialog), "Boxes can give away a gene's levels")
}

fn check_copy(tab: BrowserTab, should_warn: Bool) {
  // Earlier warnings go away by themselves.
  wait(6s)
  tab.click("Copy link")
  asked = (tab.copied() else "").cut('?').1 else panic("a link has a query")
  parts =
    Map.of(asked.split('&').list(), part => (Text(part.cut('=').0), Text(part.cut('=').1 else "")))

  // Any other part would have to be named in "How it works" and in rules 18 to 21.
  expect parts.all(
    (key, _) => key is "experiment" | "boxes" | "depth" | "function" | "fold" | "gene"
  )
  expect should_warn == (parts.get("experiment") == "own" and parts.get("boxes") != "")
  expect tab.is_visible(levels_warning) == should_warn
  expect tab.has_text(css("body"), "leaves the list out") == (list_shown(tab) is not none)
}

test "a copied link has only the parts that she's told of, and warns just when her boxes are one" {
  set_time_limit(2m)
  tab = open_page("{link}&depth=uncorrected&function=drying&fold=45")

  // A link that's waiting for its files has its boxes too.
  check_copy(tab, true)
  give_files(tab)
  check_copy(tab, true)
  paste_list(tab, "G1 G2")
  check_copy(tab, false)
  for (button, should_warn) in [
    ("Add box", true),
    ("Select genes that respond like this", true),
    ("Unpin G1", true),
    ("Clear", false),
    ("Undo", true),
    ("Invented experiment", false),
    ("Select genes that respond like this", false),
  ] {
    tab.click(button)
    check_copy(tab, should_warn)
  }

  tab.visit("/?experiment=own&boxes=&gene=G1")
  check_copy(tab, false)
}
