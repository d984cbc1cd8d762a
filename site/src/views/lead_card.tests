import test_tabs { css }
import ../page_helpers { follow, open_page }
import ../plain_model { Analysis, active_genes, first_analysis, is_q_shown_as, is_shown_as, meets }

with test_tabs

test "the card gives the best lead's counts, p and q, and plots them" {
  Analysis { background, selected, tests, .. } = first_analysis()
  best = tests[0]
  tab = open_page()
  expect tab.texts(css("#lead-card h2")) == [best.name]
  expect tab.texts(css("#evidence")) == [
    "It covers {best.hits} of {selected.size} selected genes, and {best.members} of all "
      + "{background.size.with_commas()} active ones. Chance would give about {best.expected.to_fixed(1)}.",
  ]

  expect tab.is_visible("Also draw the {best.members - best.hits} genes that the boxes miss")
  words = tab.texts(css("#verdict"))[0].replace(",", "").words().list()
  expect words[0] == "Significant" and words[9] == "{tests.size}"
  expect is_shown_as(best.p, words[3]) and is_q_shown_as(best.q, words[7])

  expect tab.texts(css(".observed")) == ["{best.hits} found"]

  // Chance gives about 8.2, so the tallest bar is the one for 8.
  (bar, plot) =
    (tab.bounding_box(css("figure rect[height='1']")), tab.bounding_box(css("figure svg")))
  column = bar.width / 0.88
  expect ((bar.x - plot.x) / column).is_near(8.06, 0.1)
  expect ((tab.bounding_box(css(".observed")).x - plot.x) / column).is_near(
    F64(best.hits) + 0.5,
    0.3,
  )
}

test "a followed function that stops standing out is called chance" {
  tab = open_page()
  tab.click(css(".name", text: "starch breakdown"))
  tab.click("Clear")
  expect tab.has_text(css("#verdict"), "Could be chance p = 1.0, and q = 1.0")
  tab.click("Back to best lead")
  expect tab.is_visible("When a function stands out, the evidence for it appears here.")
}

test "the card leads up and down the hierarchy, and says when a function isn't tested" {
  broad = active_genes().count(gene => gene.functions.has("response to stress")).with_commas()
  tab = open_page()
  tab.click(css("#lead-card .relatives button", text: "response to stress"))
  tab.click("Clear")
  expect tab.texts(css("#evidence, #untested")) == [
    "It covers {broad} of 4,625 selected genes, and {broad} of all 4,625 active ones. "
      + "Chance would give about {broad}.0.",
    "It isn't tested. Only functions with 5 to 400 active genes are tested.",
  ]

  tab.click(css("#lead-card .relatives button", text: "response to heat"))
  expect tab.texts(css("#lead-card .relatives button"))
    == ["response to stress", "heat acclimation"]
}

test "there's no offer to draw missed genes when the boxes miss none" {
  tab = open_page("/?experiment=3&boxes=")
  follow(tab, "photorespiration")
  expect not tab.has_text(css("#lead-card"), "Also draw")
  tab.click("Shuts down")
  expect tab.has_text(css("#lead-card"), "Also draw")
}

test "the offer and the key's entry are there just when some gene is missed" {
  name = "lignin biosynthesis"
  members = active_genes().filter(it => it.functions.has(name))
  tab = open_page("/?experiment=1&boxes=6.6.-30.600.through&function={name}")
  tab.click(css("#lead-card input"))

  // The box moves down a tenth at a time, until it misses none, and then back up.
  var low = -3, counts = Set<Int>()
  for key in List.filled(8, "down") + List.filled(8, "up") {
    tab.press_in(css(".box"), key)
    low += if key == "up" { 1 } else { -1 }
    missed = members.count(it => not meets(it.levels[6..7], F64(low) / 10.0, F64(low + 63) / 10.0))
    counts.add(missed)
    offers = ["Also draw the {missed.with_noun("gene")} that the boxes miss"]
    expect tab.texts(css("#lead-card label")) == if missed > 0 { offers } else { [] }
    expect tab.count(css(".chart-key .missed")) == Int(missed > 0)
  }

  expect counts.has(0) and counts.has(1)
}
