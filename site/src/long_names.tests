// No rule limits the length of a name in her files, so each part of the page has to make room.
import test_tabs { BrowserTab, css }
import ./own/small_files { small_functions, small_genes }
import ./page_helpers { give_files, open_page, unfold_all }

with test_tabs

const gene_set = "GOBP_RESPONSE_TO_WATER_DEPRIVATION"

const go_term =
  "positive regulation of transcription from RNA polymerase II promoter in response to stress"

// Opens the small files with the dry box, and with other names for the lead and one of its parents.
fn open_renamed(lead: Str, parent: Str, width: Int) -> BrowserTab {
  tab = open_page("/?experiment=own&boxes=1.1.200.400.through")
  tab.resize(width, 900)
  give_files(
    tab,
    genes: small_genes().replace("dehydrins", lead),
    functions: small_functions.replace("dehydrins", lead).replace("protection", parent),
  )
  unfold_all(tab)
  tab
}

fn check_figures(tab: BrowserTab) {
  expect not tab.overflows_horizontally(css(".finding > span, .leads"))
  for figure in [".hits", ".times", ".q"] { expect tab.count(css(".finding {figure}")) == 4 }
  parts = tab.bounding_boxes(css(".finding > span"))
  for at, part in parts { expect not parts[..at].any(other => other.overlaps(part)) }
}

test "a long name covers no figure and stays on its card, which has all of it" {
  tab = open_renamed(gene_set, go_term, each(1440, 390))
  expect tab.texts(css(".lead > .finding > span"))[..4] == [gene_set, "6 of 6", "3.5×", "2.3e-5"]
  tab.click("G1")
  for name in [gene_set, go_term] {
    tab.click(css(".name", text: name))
    check_figures(tab)
    expect tab.texts(css("#lead-card h2")) == [name]
    expect not tab.overflows_horizontally(css("html, .panel, #lead-card h2"))
  }
}
