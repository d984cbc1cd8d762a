import test_tabs { css }
import ../page_helpers { boxes_shown, open_page }

with test_tabs

test "a slash goes to the search field, where Undo is the field's own" {
  tab = open_page()
  tab.click("Clear")
  tab.press("/")
  expect tab.is_focused(css("#finder"))
  tab.press("ctrl+z")
  expect boxes_shown(tab) == []
}
