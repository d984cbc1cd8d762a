// What each part of the page shows of the function that's being followed.
import test_tabs { BrowserTab, css, wait }
import ./own/small_files { small_functions, small_genes }
import ./page_helpers { boxes_shown, chart_pixel, drag, follow, give_files, open_page, purple_bars }

with test_tabs

const drought = "response to water deprivation"

fn follow_drought_from_the_card() -> BrowserTab {
  tab = open_page()
  tab.click(css("#lead-card .relatives button", text: drought))
  tab
}

fn evidence(tab: BrowserTab) -> Text { tab.texts(css("#evidence"))[0] }

fn purple_count(tab: BrowserTab) -> Int { purple_bars(tab).values().sum() }

fn is_shown_as_untested(tab: BrowserTab) -> Bool {
  card = tab.texts(css("#lead-card"))[0]
  card.contains("Only functions with 5 to 400 active genes are tested.")
    and not card.contains("p =")
    and not card.contains("q =")
    and tab.count(css("#verdict, #lead-card .badge, #lead-card figure")) == 0
}

test "a function that's too broad to test has the usual counts, and no p or q" {
  tab = follow_drought_from_the_card()
  expect evidence(tab)
    == "It covers 64 of 204 selected genes, and 518 of all 4,625 active ones. "
      + "Chance would give about 22.8."
  expect is_shown_as_untested(tab)
  expect tab.texts(css("#test-summary")) == ["19 of 150 tested have q < 0.05, folded into 8 leads"]
}

test "an untested function's genes are on the strip, in the table and on the gene card" {
  tab = follow_drought_from_the_card()
  expect purple_count(tab) == 64 and purple_bars(tab).get((3, 9)) == 13
  expect tab.has_text(css("#stretch"), "chr 4, 9–10 Mb: 13 of")
  tab.click("Only {drought}")
  expect tab.texts(css("#gene-count")) == ["64 genes"]
  expect tab.texts(css("#gene-card h2")) == ["PCS17"]
}

test "the genes that the boxes miss can be drawn, for one untested function and then another" {
  tab = follow_drought_from_the_card()
  (x, y) = chart_pixel(tab, 6.0, 0.0)
  expect tab.color_at(css("#selected-curves"), x, y).a == 0
  tab.click("Also draw the 454 genes that the boxes miss")
  missed = tab.color_at(css("#selected-curves"), x, y)
  expect missed.a > 50 and missed.r > missed.g

  follow(tab, "metabolism")
  expect purple_count(tab) == 86
  expect tab.is_checked("Also draw the 959 genes that the boxes miss")
  expect tab.color_at(css("#selected-curves"), x, y) != missed
}

test "an untested function that's found by name is still followed after a reload" {
  tab = open_page()
  tab.click("Shuts down")
  follow(tab, "energy")
  (counts, bars) = (evidence(tab), purple_bars(tab))
  expect counts
    == "It covers 71 of 211 selected genes, and 427 of all 4,625 active ones. "
      + "Chance would give about 19.5."
  expect purple_count(tab) == 71 and tab.texts(css("#gene-card h2")) == ["GOX10"]
  wait(1s)
  tab.reload()
  expect evidence(tab) == counts and purple_bars(tab) == bars
}

test "a followed function may be tested in one experiment and not in another" {
  tab = open_page()
  follow(tab, "transport")
  expect evidence(tab).starts_with("It covers 8 of 204 selected genes, and 460 of all")
  expect purple_count(tab) == 8 and is_shown_as_untested(tab)

  tab.click("Next experiment")
  expect evidence(tab).starts_with("It covers 14 of 197 selected genes, and 379 of all")
  expect purple_count(tab) == 14 and not tab.has_text(css("#lead-card"), "Only functions with")
  expect ["p =", "q =", "after 151 tests"].all(words => tab.has_text(css("#verdict"), words))

  tab.click("Undo")
  expect purple_count(tab) == 8 and is_shown_as_untested(tab)
}

test "an untested function is followed when every gene is selected, and when none is" {
  tab = follow_drought_from_the_card()
  tab.click("Clear")
  expect evidence(tab).starts_with("It covers 518 of 4,625 selected genes")
  expect purple_count(tab) == 518

  drag(tab, (0.0, 1.0), (0.0, 6.0))
  expect boxes_shown(tab) == ["+1.0 to +6.0, day 0"]
  expect evidence(tab).starts_with("It covers 0 of 0 selected genes")
  (x, y) = chart_pixel(tab, 6.0, 0.0)
  expect tab.count(css(".strip rect")) == 0 and tab.color_at(css("#selected-curves"), x, y).a == 0
}

test "a function with too few genes to test, or with none, is followed like any other" {
  genes = small_genes()
    .replace("G1,,2A,500,", "G1,,2A,500,wax;")
    .replace("G7,,7B,700000,", "G7,,7B,700000,wax;")
    .replace("G21,,2A,900,", "G21,,2A,900,wax;")
  tab = open_page("/?experiment=own&boxes=1.1.200.400.through")
  give_files(tab, genes: genes, functions: "{small_functions}wax,\npollen,\n")
  expect tab.texts(css("#test-summary")) == ["4 of 5 tested have q < 0.05, folded into 1 lead"]

  follow(tab, "wax")
  expect evidence(tab)
    == "It covers 1 of 6 selected genes, and 2 of all 21 active ones. Chance would give about 0.6."
  expect is_shown_as_untested(tab)
  expect tab.texts(css("#gene-card .eyebrow, #gene-card h2")) == ["Strongest hit in wax", "G1"]
  expect tab.texts(css("#lead-card label")) == ["Also draw the 1 gene that the boxes miss"]

  follow(tab, "pollen")
  expect evidence(tab)
    == "It covers 0 of 6 selected genes, and 0 of all 21 active ones. Chance would give about 0.0."
  expect is_shown_as_untested(tab) and tab.count(css("#gene-card h2, #lead-card label")) == 0
}
