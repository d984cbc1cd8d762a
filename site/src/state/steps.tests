// What Undo and Redo do to the boxes, the list and the followed function.
import random
import test_tabs { BrowserTab, css }
import ../page_helpers {
  boxes_shown, download_of, follow, give_files, list_shown, open_files, open_page, paste_list,
  selected_count, six_dehydrins,
}

with test_tabs

fn standing(tab: BrowserTab) -> List<Text> {
  [selected_count(tab)] + tab.texts(css("#lead-card .eyebrow, #lead-card h2"))
}

test "undoing a starting point follows the function again, and redoing it lets go" {
  tab = open_page()
  follow(tab, "starch breakdown")
  tab.click("Shuts down")
  expect standing(tab) == ["211", "Best lead", "photosynthesis"]
  tab.click("Undo")
  expect standing(tab) == ["204", "Following", "starch breakdown"]
  tab.click("Redo")
  expect standing(tab) == ["211", "Best lead", "photosynthesis"]
}

test "letting go of a function is a step, even when the boxes were already those" {
  tab = open_page()
  follow(tab, "starch breakdown")
  tab.click("Rises in deep drought")
  expect standing(tab) == ["204", "Best lead", "osmotic adjustment"] and tab.is_enabled("Undo")
  tab.click("Undo")
  expect standing(tab) == ["204", "Following", "starch breakdown"] and tab.is_disabled("Undo")
}

test "undoing a search for genes that respond like one follows the function again" {
  tab = open_page()
  follow(tab, "starch breakdown")
  tab.click("Select genes that respond like this")
  after = standing(tab)
  expect not after.has("Following")
  tab.press("ctrl+z")
  expect standing(tab) == ["204", "Following", "starch breakdown"]
  tab.press("ctrl+shift+z")
  expect standing(tab) == after
}

test "undoing or redoing a step that let go of nothing leaves what's followed alone" {
  tab = open_page()
  tab.click("Rises in deep drought")
  expect tab.is_disabled("Undo")
  tab.click("Shuts down")
  follow(tab, "starch breakdown")
  tab.click("Undo")
  expect standing(tab) == ["204", "Following", "starch breakdown"] and tab.is_disabled("Undo")
  tab.click("Redo")
  expect standing(tab) == ["211", "Following", "starch breakdown"]
}

test "opening is one step, and Redo doesn't ask for the files again" {
  tab = open_page()
  follow(tab, "starch breakdown")
  open_files(tab)
  follow(tab, "growth")
  tab.click("Undo")
  expect standing(tab) == ["204", "Following", "starch breakdown"] and tab.is_disabled("Undo")
  expect tab.has_text(css("#experiment"), "Invented experiment 1:")
  tab.click("Redo")
  expect standing(tab) == ["21"] and tab.has_text(css("#experiment"), "leaves.csv:")
}

test "opening the same files again starts afresh, and one Undo brings everything back" {
  first_address = "/?experiment=own&boxes=1.1.200.400.through&function=growth&gene=G1"
  tab = open_page(first_address)
  give_files(tab)
  open_files(tab, corrects_depth: false)
  expect standing(tab) == ["21"] and tab.count(css("#gene-card h2, #trace-name")) == 0
  expect tab.address() == "/?experiment=own&boxes=&depth=uncorrected"

  tab.click("Undo")
  expect standing(tab) == ["6", "Following", "growth"] and tab.is_visible("Unpin G1")
  expect tab.texts(css("#depths dd")) == ["0.76, 1.52", "0.76, 1.52", "0.76"]
  expect tab.address() == first_address
}

test "a function is never followed into another hierarchy" {
  tab = open_page()
  open_files(tab)
  follow(tab, "growth")
  tab.click("Undo")
  expect standing(tab) == ["204", "Best lead", "osmotic adjustment"]
  follow(tab, "starch breakdown")
  tab.click("Redo")
  expect standing(tab) == ["21"]
}

test "Invented experiment returns to the last one and its boxes, however many files were opened" {
  tab = open_page()
  tab.click("Next experiment")
  tab.click("Early alarm")
  before = query_shown(tab)
  open_files(tab)
  open_files(tab, corrects_depth: false)
  tab.click("Add box")
  follow(tab, "growth")
  expect not tab.is_visible("Next experiment")
  tab.click("Invented experiment")
  expect query_shown(tab) == before and not standing(tab).has("Following")
  tab.click("Undo")
  expect standing(tab) == ["20", "Following", "growth"]
}

test "using a list lets go of the followed function, and removing it doesn't" {
  tab = open_page()
  follow(tab, "starch breakdown")
  paste_list(tab, six_dehydrins)
  expect standing(tab) == ["6", "Best lead", "cellular response to drying"]
  tab.click("Undo")
  expect standing(tab) == ["204", "Following", "starch breakdown"] and tab.is_disabled("Undo")
  tab.click("Redo")
  follow(tab, "photosynthesis")
  tab.click("Remove the list")
  expect standing(tab) == ["4,625", "Following", "photosynthesis"]
}

test "a list that's refused leaves the earlier one, and what's followed" {
  tab = open_page()
  paste_list(tab, six_dehydrins)
  follow(tab, "starch breakdown")
  paste_list(tab, "DHN999")
  tab.click("Cancel")
  expect standing(tab) == ["6", "Following", "starch breakdown"]
}

test "Clear removes the list with the boxes, or without any, in one step" {
  tab = open_page()
  paste_list(tab, six_dehydrins)
  if each(false, true) { tab.click("Rises in deep drought") }
  before = query_shown(tab)
  tab.click("Clear")
  expect selected_count(tab) == "4,625" and list_shown(tab) is none and tab.is_disabled("Clear")
  tab.click("Undo")
  expect query_shown(tab) == before
}

test "a listed gene's lookalikes are found among all the genes" {
  (tab, unlisted) = (open_page(), open_page())
  paste_list(tab, "DHN1")
  for it in [tab, unlisted] {
    it.type("Find a gene or a function", "DHN1")
    it.press("enter")
    it.click("Select genes that respond like this")
  }

  expect list_shown(tab) is none and query_shown(tab) == query_shown(unlisted)
  expect download_of(tab, "genes") == download_of(unlisted, "genes") and selected_count(tab) != "1"
  tab.click("Undo")
  expect list_shown(tab) == "List of 1 gene" and selected_count(tab) == "1"
}

test "a list is left behind by each change of experiment, and only Undo brings it back" {
  tab = open_page()
  paste_list(tab, six_dehydrins)
  tab.click("Rises in deep drought")
  drawn = boxes_shown(tab)
  open_files(tab)
  expect list_shown(tab) is none and selected_count(tab) == "21"
  paste_list(tab, "G1 G2")
  tab.click("Invented experiment")
  expect list_shown(tab) is none and boxes_shown(tab) == drawn and selected_count(tab) == "204"
  for count in ["2", "21", "5"] {
    tab.click("Undo")
    expect selected_count(tab) == count
  }
}

// This is a plain model of the history. It takes the experiment, boxes and list from the page.
data PlainStep { before: List<Text>, after: List<Text>, let_go_of: Text? }

type PlainSession {
  shown: List<Text>,
  followed: Text? = none,
  done: List<PlainStep> = [],
  undone: List<PlainStep> = [],
}

fn query_shown(tab: BrowserTab) -> List<Text> { tab.texts(css("#experiment, .extent, #list-chip")) }

fn PlainSession.change(edit self, tab: BrowserTab, button: Str, lets_go: Bool) {
  tab.click(button)
  @record(tab, lets_go)
}

fn PlainSession.record(edit self, tab: BrowserTab, lets_go: Bool) {
  let_go_of = if lets_go { @followed.take() } else { none }
  step = PlainStep { before: @shown, after: query_shown(tab), let_go_of }
  if step.after == step.before and step.let_go_of is none { return }
  @shown = step.after
  @done.push(step)
  @undone.clear()
}

fn PlainSession.undo(edit self, tab: BrowserTab) {
  step = @done.pop() else return
  tab.click("Undo")
  @shown = step.before
  if step.let_go_of is not none { @followed = step.let_go_of }
  @undone.push(step)
}

fn PlainSession.redo(edit self, tab: BrowserTab) {
  step = @undone.pop() else return
  tab.click("Redo")
  @shown = step.after
  if step.let_go_of is not none { @followed = none }
  @done.push(step)
}

test "in any session, Undo and Redo give the plain model's boxes, list and followed function" {
  set_time_limit(3m)
  var rng = random.new(each(1, 2, 3))
  tab = open_page()
  var plain = PlainSession { shown: query_shown(tab) }
  for _ in 0..50 {
    match rng.below(15) {
      0..=1 => plain.change(tab, ["Rises in deep drought", "Shuts down"][rng.below(2)], true)
      2 => if tab.is_visible("Select genes that respond like this") {
        plain.change(tab, "Select genes that respond like this", true)
      }
      3 => plain.change(tab, ["Add box", "Next experiment"][rng.below(2)], false)
      4..=6 => {
        name = ["starch breakdown", "metabolism", "photosynthesis"][rng.below(3)]
        follow(tab, name)
        plain.followed = name
      }
      7..=9 => plain.undo(tab)
      10..=11 => plain.redo(tab)
      12..=13 => {
        paste_list(tab, ["DHN1 DHN2 DHN3", "dhn3 dhn2 dhn1", "DHN1"][rng.below(3)])
        plain.record(tab, true)
      }
      else => if list_shown(tab) is not none {
        plain.change(tab, ["Remove the list", "Clear"][rng.below(2)], false)
      }
    }

    card = tab.texts(css("#lead-card .eyebrow, #lead-card h2"))
    expect (if card.first() == "Following" { card.last() } else { none }) == plain.followed
    expect query_shown(tab) == plain.shown
    expect tab.is_disabled("Undo") == plain.done.is_empty()
    expect tab.is_disabled("Redo") == plain.undone.is_empty()
  }
}
