// What Undo and Redo do to the boxes and to the followed function.
import test_tabs { BrowserTab, css }
import ../page_helpers { follow, open_page, selected_count }

with test_tabs

fn standing(tab: BrowserTab) -> List<Text> {
  [selected_count(tab)] + tab.texts(css("#lead-card .eyebrow, #lead-card h2"))
}

test "undoing a starting point follows the function again, and redoing it lets go" {
  tab = open_page()
  follow(tab, "starch breakdown")
  tab.click("Shuts down")
  expect standing(tab) == ["211", "Best lead", "photosynthesis"]
  tab.click("Undo")
  expect standing(tab) == ["204", "Following", "starch breakdown"]
  tab.click("Redo")
  expect standing(tab) == ["211", "Best lead", "photosynthesis"]
}

test "letting go of a function is a step, even when the boxes were already those" {
  tab = open_page()
  follow(tab, "starch breakdown")
  tab.click("Rises in deep drought")
  expect standing(tab) == ["204", "Best lead", "osmotic adjustment"] and tab.is_enabled("Undo")
  tab.click("Undo")
  expect standing(tab) == ["204", "Following", "starch breakdown"] and tab.is_disabled("Undo")
}

test "undoing a search for genes that respond like one follows the function again" {
  tab = open_page()
  follow(tab, "starch breakdown")
  tab.click("Select genes that respond like this")
  after = standing(tab)
  expect not after.has("Following")
  tab.press("ctrl+z")
  expect standing(tab) == ["204", "Following", "starch breakdown"]
  tab.press("ctrl+shift+z")
  expect standing(tab) == after
}
