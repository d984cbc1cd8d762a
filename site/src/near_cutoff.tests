// How a q is written when it's close to 0.05.
import test_tabs { BrowserTab, css, role }
import ./page_helpers { follow, open_page, unfold_all }
import ./plain_model { analyze, is_q_shown_as, plain_box }

with test_tabs

// There's none unless the function is significant.
fn q_on_bar(tab: BrowserTab, name: Str) -> Text? {
  unfold_all(tab)
  row = try tab.texts(css(".finding .name")).find(name)
  tab.texts(css(".finding .q"))[row]
}

fn verdict_on_card(tab: BrowserTab, name: Str) -> List<Text> {
  follow(tab, name)
  tab.texts(css("#verdict .badge, #verdict b"))
}

fn p_and_q_in_table(tab: BrowserTab, name: Str) -> List<Text> {
  tab.click(role(:tab, "Every test"))
  tab.type("Search the tests", name)
  row = tab.texts(css("tbody button")).find(name) else panic("{name} isn't tested")
  tab.texts(css("tbody td"))[7 * row + 5..7 * row + 7]
}

test "a q that's just under 0.05 is written as under it" {
  name = "ethylene response"
  tab = open_page("/?experiment=1&boxes=7.8.190.600.through")
  expect q_on_bar(tab, name) == "0.0498"
  expect verdict_on_card(tab, name) == ["Significant", "q = 0.0498"]
  expect p_and_q_in_table(tab, name) == ["0.011", "0.0498"]
}

test "a q that's just over 0.05 is written as over it" {
  name = "anthocyanin biosynthesis"
  tab = open_page("/?experiment=1&boxes=7.8.210.600.through")
  expect q_on_bar(tab, name) is none
  expect verdict_on_card(tab, name) == ["Could be chance", "q = 0.0502"]
  expect p_and_q_in_table(tab, name) == ["0.0097", "0.0502"]
}

test "a p that's close to 0.05 keeps its two digits" {
  name = "lipid transfer"
  tab = open_page("/?experiment=1&boxes=5.6.210.600.through&function={name}")
  expect tab.has_text(css("#verdict"), "p = 0.050, and q = 0.25 after")
  expect p_and_q_in_table(tab, name) == ["0.050", "0.25"]
}

// Each of these boxes gives some function a q from 0.0495 to 0.0505.
test "wherever a q near the cutoff is written, it's the plain model's, and bears out the verdict" {
  set_time_limit(2m)
  (first, low, high) = each((1, -600, -150), (3, -600, -200), (5, -600, -270), (8, 120, 600))
  box = plain_box(first, first + 1, F64(low) / 100.0, F64(high) / 100.0)
  near = analyze(1, [box], 70).tests.filter(it => 0.04 < it.q < 0.06)
  expect near.any(it => it.q.to_fixed(3) == "0.050")
  tab = open_page("/?experiment=1&boxes={first}.{first + 1}.{low}.{high}.through")
  for plain in near {
    q = p_and_q_in_table(tab, plain.name)[1]
    reads_as_significant = (q.to_float() else panic("{q} isn't a number")) < 0.05
    expect verdict_on_card(tab, plain.name)
      == [if reads_as_significant { "Significant" } else { "Could be chance" }, "q = {q}"]
    expect q_on_bar(tab, plain.name) == if reads_as_significant { some(q) } else { none }
    expect is_q_shown_as(plain.q, q)
  }
}
