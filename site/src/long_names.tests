// No rule limits the length of a name in her files, so each part of the page has to make room.
import test_tabs { BrowserTab, css, role }
import ./own/small_files { small_functions, small_genes }
import ./page_helpers { give_files, open_page, unfold_all }

with test_tabs

const gene_set = "GOBP_RESPONSE_TO_WATER_DEPRIVATION"

const go_term =
  "positive regulation of transcription from RNA polymerase II promoter in response to stress"

// Opens the small files with the dry box, and with other names for the lead and one of its parents.
fn open_renamed(lead: Str, parent: Str, width: Int) -> BrowserTab {
  tab = open_page("/?experiment=own&boxes=1.1.200.400.through")
  tab.resize(width, 900)
  give_files(
    tab,
    genes: small_genes().replace("dehydrins", lead),
    functions: small_functions.replace("dehydrins", lead).replace("protection", parent),
  )
  unfold_all(tab)
  tab
}

fn check_figures(tab: BrowserTab) {
  expect not tab.overflows_horizontally(css(".finding > span, .leads"))
  for figure in [".hits", ".times", ".q"] { expect tab.count(css(".finding {figure}")) == 4 }
  parts = tab.bounding_boxes(css(".finding > span"))
  for at, part in parts { expect not parts[..at].any(other => other.overlaps(part)) }
}

test "a long name covers no figure and stays on its card, which has all of it" {
  tab = open_renamed(gene_set, go_term, each(1440, 390))
  expect tab.texts(css(".lead > .finding > span"))[..4] == [gene_set, "6 of 6", "3.5×", "2.3e-5"]
  tab.click("G1")
  for name in [gene_set, go_term] {
    tab.click(css(".name", text: name))
    check_figures(tab)
    expect tab.texts(css("#lead-card h2")) == [name]
    expect not tab.overflows_horizontally(css("html, .panel, #lead-card h2"))
  }
}

// These may hold more than they show, since they scroll or end in an ellipsis. A table's rows reach
// a little past its listing, whatever is in them.
const clipping = ".shortened, .listing, .long-table, table, td, [role=treeitem] *"

fn check_fits(tab: BrowserTab, name: Str, width: Int) {
  expect not tab.overflows_horizontally(css(":not(.column, {clipping})", showing: name))
  for frame in tab.bounding_boxes(
    css(":not(.column, table, table *, [role=treeitem] *)", showing: name)
  ) {
    expect frame.x >= 0.0 and frame.x + frame.width <= F64(width)
  }
}

test "wherever a name is shown, at any width, all that's around it has room for it" {
  set_time_limit(2m)
  width = each(340, 1024, 1440)
  name = each("A_".repeat(150), "a word ".repeat(40).trim())
  tab = open_renamed(name, "{name}2", width)
  check_figures(tab)
  for listing in ["Selected genes", "Every test", "Hierarchy"] {
    tab.click(role(:tab, listing))
    check_fits(tab, name, width)
  }

  // The key lies on the chart, so it mustn't grow over the curves.
  key = tab.bounding_boxes(css(".chart-key li"))
  expect key.all(it => it.height == key[0].height and it.width <= 320.0)
  tab.type("Find a gene or a function", name[..3])
  expect tab.count(css(".found")) == 2
  check_fits(tab, name, width)
}

test "a gene's long name fits too, wherever its curve peaks" {
  name = "A_".repeat(150)
  width = each(340, 1440)
  reads = each("100,200,100,200,100", "100,200,100,200,900")
  tab = open_page("/?experiment=own&gene={name}")
  tab.resize(width, 900)
  give_files(tab, genes: small_genes() + "{name},,,,,{reads}")
  expect tab.texts(css("#trace-name, #gene-card h2")) == [name, name]
  check_fits(tab, name, width)
}
