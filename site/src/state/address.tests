import test_tabs { BrowserTab, css, wait }
import ../page_helpers {
  boxes_shown, drag, follow, list_shown, open_page, paste_list, point_on_chart, selected_count,
  six_dehydrins,
}
import ../plain_model { active_genes, meets, rises_in_deep_drought }

with test_tabs

test "a link opens its experiment, its boxes and its function" {
  count = active_genes(seed: 42).count(it => meets(it.levels[7..9], 2.0, 5.0))
  tab = open_page("/?experiment=42&boxes=7.8.200.500.through&function=ethylene%20response")
  expect tab.has_text(css("#experiment"), "experiment 42:") and selected_count(tab) == "{count}"
  expect tab.texts(css("#lead-card h2")) == ["ethylene response"] and tab.is_disabled("Undo")
}

test "a reload keeps the work, even when that's no boxes at all" {
  tab = open_page()
  drag(tab, (1.0, -1.0), (2.0, 1.0))
  tab.click(css(".name", text: "starch breakdown"))
  before = boxes_shown(tab)
  wait(1s)
  tab.reload()
  expect boxes_shown(tab) == before and tab.texts(css("#lead-card h2")) == ["starch breakdown"]
  tab.click("Clear")
  wait(1s)
  tab.reload()
  expect boxes_shown(tab) == []
}

test "a copied link is whole, and has the very latest change" {
  tab = open_page()
  tab.click("Early alarm")
  tab.click("Copy link")
  link = tab.copied() else ""
  expect link.starts_with("http") and link.ends_with("/?experiment=1&boxes=1.2.150.400.through")
}

test "a list stays out of the link, which warns of that, and out of the next experiment" {
  warning = "The link leaves the list out, so it opens as if there were none."
  tab = open_page()
  tab.click("Copy link")
  expect tab.is_visible("Link copied") and not tab.is_visible(warning)
  paste_list(tab, six_dehydrins)
  tab.click("Copy link")
  expect tab.is_visible(warning) and tab.address() == "/?experiment=1&boxes="
  expect (tab.copied() else "").ends_with("/?experiment=1&boxes=")

  tab.click("Next experiment")
  expect list_shown(tab) is none and tab.texts(css(".tally")) == ["4,621 of 4,621 active genes"]
  tab.click("Undo")
  expect tab.has_text(css("#experiment"), "experiment 1:") and selected_count(tab) == "6"

  tab.click("Rises in deep drought")
  tab.reload()
  expect list_shown(tab) is none and selected_count(tab) == "204"
}

test "a damaged link says so" {
  tab = open_page(each("/?experiment=0&boxes=", "/?experiment=2&boxes=4.6.25"))
  expect tab.is_visible("That link is damaged, so this is the first example instead.")
  expect boxes_shown(tab).size == 2 and tab.has_text(css("#experiment"), "experiment 1:")
}

test "the next experiment has new genes under the same boxes, and can be undone" {
  tab = open_page()
  tab.click("APX14")
  tab.click("Next experiment")
  expect selected_count(tab) == "{active_genes(seed: 2).count(rises_in_deep_drought)}"
  expect tab.count(css("#trace-name")) == 0
  tab.click("Undo")
  expect tab.has_text(css("#experiment"), "experiment 1:")
    and tab.texts(css("#trace-name")) == ["APX14"]
}

test "a link that names an unknown function says so, and keeps its boxes" {
  tab = open_page("/?experiment=2&boxes=1.2.150.400.through&function=starch")
  expect tab.is_visible("That link's function is damaged, so it isn't followed.")
  expect boxes_shown(tab) == ["+1.5 to +4.0, day 2 to day 4"]
  expect tab.texts(css("#lead-card .eyebrow")) == ["Best lead"]
}

const whole_link: List<Text> = [
  "experiment=42", "boxes=7.8.200.500.through", "function=ethylene%20response", "fold=45",
  "gene=Dr2g0100",
]

// The page writes what it's showing back into the address, so that shows what it took from a link.
test "whichever part of a link is damaged, the page either shows just what it says, or warns" {
  set_time_limit(2m)
  at = each(0..whole_link.size)
  part = whole_link[at]
  var parts = whole_link
  parts[at] = each(part, part[..part.size - 1], "{part}0", "{part}x", "{part.cut('=').0}=")
  link = "/?{parts.join("&")}"
  tab = open_page(link)
  is_warned = tab.screen().contains("That link")
  wait(1s)
  expect is_warned == (tab.address() != link)
  expect parts != whole_link or not is_warned
}

test "a link's box is described exactly, even if an edge is between tenths" {
  count = active_genes().count(it => meets(it.levels[4..7], 2.54, 5.6))
  tab = open_page("/?experiment=1&boxes=4.6.254.560.through")
  expect selected_count(tab) == "{count}"
  expect boxes_shown(tab) == ["+2.54 to +5.6, day 8 to day 12"]
}

test "a copied link opens on the same leads, after the slider has been moved" {
  tab = open_page()
  tab.type("Overlap needed to fold", "45")
  tab.click("Copy link")
  expect open_page(tab.address()).texts(css("#test-summary"))
    == ["19 of 150 tested have q < 0.05, folded into 7 leads"]
}

type Change =
  | draw
  | nudge
  | fit
  | remove
  | starting_point
  | lookalikes
  | experiment
  | follow
  | fold
  | pin
  | undo

fn make(tab: BrowserTab, change: Change) {
  match change {
    :draw => drag(tab, (1.0, -1.0), (2.0, 1.0))
    :nudge => tab.press_in(css(".box:first-child"), "down")
    :fit => tab.type("How a curve meets box 1", "stays inside")
    :remove => tab.click("Remove box 2")
    :starting_point => tab.click("Shuts down")
    :lookalikes => tab.click("Select genes that respond like this")
    :experiment => tab.click("Next experiment")
    :follow => follow(tab, "starch breakdown")
    :fold => tab.type("Overlap needed to fold", "100")
    :pin => tab.click(css("tbody tr:nth-child(3) button"))
    :undo => {
      tab.click("Early alarm")
      tab.click("Clear")
      tab.click("Undo")
    }
  }
}

// This is all the text on the charts and beside them.
fn analysis_shown(tab: BrowserTab) -> List<Text> {
  tab.texts(css("#experiment, .tally, .extent, #stretch, .function-chart, #lead-card, #gene-card"))
}

test "straight after any kind of change, a reload shows the same analysis" {
  set_time_limit(2m)
  tab = open_page()
  for change in Change.all {
    before = analysis_shown(tab)
    make(tab, change)
    after = analysis_shown(tab)
    tab.reload()
    expect after != before and analysis_shown(tab) == after
  }
}

test "a box that was drawn just before a reload is kept" {
  tab = open_page()
  wait(1s)
  drag(tab, (1.0, -1.0), (2.0, 1.0))
  tab.reload()
  expect boxes_shown(tab).size == 3
}

// Safari refuses to change the address more than 100 times in 30 seconds.
test "quick presses are each saved at once, and a held key stays within the browser's limit" {
  set_time_limit(2m)
  tab = open_page("/?experiment=1&boxes=0.0.100.200.through")
  tab.focus(css(".box"))
  var writes = 0
  for press in 0..200 {
    before = tab.address()
    tab.press(if press % 80 < 40 { "up" } else { "down" })
    expect press >= 10 or tab.address() != before
    wait(150ms)
    if tab.address() != before { writes += 1 }
  }

  wait(400ms)
  expect writes < 100 and tab.address() == "/?experiment=1&boxes=0.0.500.600.through"
}

const opening_link = "/?experiment=1&boxes=4.6.250.560.through_10.11.-70.70.through"

// Returns the card's words for the pinned gene, if there is one.
fn pinned(tab: BrowserTab) -> List<Text> {
  if tab.count(css("#gene-card [aria-label^=Unpin]")) == 0 { return [] }
  tab.texts(css("#gene-card .eyebrow, #gene-card h2, #trace-name")).sorted()
}

test "the address has the pinned gene, selected or not, until it's unpinned" {
  tab = open_page()
  tab.click("DHN1")
  expect tab.address() == "{opening_link}&gene=Dr4g0465"
  tab.reload()
  expect pinned(tab) == ["DHN1", "DHN1", "Selected gene"]

  tab.click("Early alarm")
  tab.click("Copy link")
  expect (tab.copied() else "").ends_with("/?experiment=1&boxes=1.2.150.400.through&gene=Dr4g0465")
  tab.reload()
  expect pinned(tab) == ["DHN1", "DHN1", "Not selected"]

  tab.click("Unpin DHN1")
  expect tab.address() == "/?experiment=1&boxes=1.2.150.400.through"
}

test "pointing at a gene and ticking the checkboxes leave the address alone" {
  pin = each("", "&gene=Dr4g0465")
  tab = open_page("{opening_link}{pin}")
  tab.click(css("#lead-card input"))
  tab.click("Only osmotic adjustment")
  point_on_chart(tab, 3.0, 0.0)
  wait(1s)
  expect tab.count(css("#trace-name")) == 1 and tab.texts(css("#trace-name")) != ["DHN1"]
  expect tab.address() == "{opening_link}{pin}"
}

test "a pinned gene leaves the address with its experiment, and comes back with it" {
  tab = open_page("{opening_link}&gene=Dr4g0465")
  tab.click("Next experiment")
  expect tab.address() == opening_link.replace("experiment=1", "experiment=2")
  tab.click("Undo")
  expect tab.address() == "{opening_link}&gene=Dr4g0465"
}

test "a link that names a silent or unknown gene says so, pins nothing and opens the rest" {
  (locus, warning) = each(
    ("Dr1g0002", "That link's gene, Dr1g0002, is silent, so it has no curve and isn't pinned."),
    ("nothing", "That link's gene is unknown, so it isn't pinned."),
  )
  tab = open_page("{opening_link}&function=metabolism&gene={locus}")
  expect tab.is_visible(warning) and pinned(tab) == [] and selected_count(tab) == "204"
  expect tab.address() == "{opening_link}&function=metabolism"
}

test "a link with no experiment and no boxes is about the first example" {
  tab = open_page("/?function=metabolism&fold=45&gene=Dr4g0465")
  expect selected_count(tab) == "204" and not tab.screen().contains("That link")
  expect tab.texts(css("#lead-card .eyebrow, #lead-card h2")) == ["Following", "metabolism"]
  expect tab.texts(css(".likeness b")) == ["45%"]
  expect pinned(tab) == ["DHN1", "DHN1", "Selected gene"]
}

test "a link to an invented experiment drops a choice about depth, with no warning" {
  tab = open_page("/?experiment=2&boxes=&depth=uncorrected")
  expect selected_count(tab) == "4,621" and not tab.screen().contains("That link")
  expect tab.address() == "/?experiment=2&boxes="
}

test "a link with only its experiment, or only its boxes, is damaged" {
  tab = open_page(each("/?experiment=2", "/?boxes=1.2.150.400.through"))
  expect tab.is_visible("That link is damaged, so this is the first example instead.")
  expect selected_count(tab) == "204" and tab.address() == opening_link
}

test "a damaged link pins its gene only if the first example is the experiment that it names" {
  tab = open_page("/?experiment=2&boxes=4.6.25&gene=Dr4g0465")
  expect tab.is_visible("That link's gene is from another experiment, so it isn't pinned.")
  expect pinned(tab) == []
  tab.visit("/?experiment=1&boxes=4.6.25&gene=Dr4g0465")
  expect pinned(tab) == ["DHN1", "DHN1", "Selected gene"]
}
