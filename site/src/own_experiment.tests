// What each part of the page shows of a researcher's own experiment.
import test_tabs { css, role }
import ./own/small_files { gene_heading, small_genes }
import ./page_helpers {
  boxes_shown, chart_pixel, follow, heat_color, heat_map_height, ink_near, open_files, open_page,
  selected_count,
}
import ./plain_model { plain_times }

with test_tabs

test "her three times have no starting points, and a gene's lookalikes are still found" {
  tab = open_page()
  expect tab.count(css(".starting-points")) == 1
  open_files(tab)
  expect tab.count(css(".starting-points")) == 0
  tab.click("G1")
  tab.click("Select genes that respond like this")
  expect boxes_shown(tab) == ["+2.1 to +3.8, dry", "−0.8 to +0.8, +1 d"]
    and selected_count(tab) == "6"
  expect tab.texts(css("tbody button")) == ["G1", "G2", "G3", "G4", "G5", "G6"]
}

test "the charts have her times, and the page gives each depth" {
  tab = open_page()
  expect tab.count(css("#depths")) == 0
  open_files(tab)
  expect tab.texts(css(".time-axis span")) == ["wet", "dry", "+1 d", "wet", "dry", "+1 d"]
  expect tab.texts(css(".unit")) == ["log₂ change since wet"]
  [dry, wet] = tab.bounding_boxes(css(".phases span")) else panic("there are two phases")
  expect dry.width.is_near(2.0 * wet.width, 1.0)
  expect tab.texts(css("#depths dt, #depths dd"))
    == ["wet", "0.76, 1.52", "dry", "0.76, 1.52", "+1 d", "0.76"]

  open_files(tab, genes: small_genes().replace("+1 d", "drier"), corrects_depth: false)
  expect tab.texts(css(".phases span")) == ["Drought"]
  expect tab.texts(css("#depths dd")) == ["1.00, 1.00", "1.00, 1.00", "1.00"]
}

test "if her first time starts with a plus, every sample is rewatered" {
  tab = open_page()
  open_files(tab, genes: small_genes().replace("wet,wet,dry,dry", "+0 h,+0 h,+6 h,+6 h"))
  expect tab.texts(css(".phases span")) == ["Rewatered"]
  expect tab.texts(css(".unit")) == ["log₂ change since +0 h"]
  tab.click("G1")
  expect tab.texts(css("#gene-card .wet .time")) == ["+0 h", "+0 h", "+6 h", "+6 h", "+1 d"]
}

test "her replicates at the invented twelve times have the starting points" {
  times = plain_times.join(",")
  var genes = "{gene_heading},{times},{times}\n"
  for number in 1..=20 {
    (label, deep) = if number <= 6 { ("dehydrins", 1600) } else { ("growth", 100) }
    reads = "100,100,100,100,{deep},{deep},{deep},100,100,100,100,100"
    genes.add("G{number},,,,{label},{reads},{reads}\n")
  }

  tab = open_page()
  open_files(tab, genes: genes)
  expect tab.count(css(".starting-points button")) == 6
  tab.click("Rises in deep drought")
  expect tab.texts(css(".tally")) == ["6 of 20 active genes"]
  expect tab.texts(css(".finding .name, .finding .hits, .finding .q"))
    == ["dehydrins", "6 of 6", "3.2e-5"]
}

test "her curves and her heat map are painted in thirds" {
  tab = open_page()
  open_files(tab)
  for (level, is_painted) in [(2.99, true), (1.5, false), (0.0, true), (-3.45, true)] {
    expect (ink_near(tab, 1, level, time_count: 3).a > 0) == is_painted
  }

  // The 14 flat genes are on top, then G1 to G6, and then G22. The first two points are just on
  // each side of where the first time's column ends, and the last is just inside the third's.
  height = heat_map_height(tab)
  for (y, colored) in [
    (height * 17.0 / 21.0, [false, true, false]),
    (height - 2.0, [false, true, true]),
  ] {
    expect [0.4, 0.7, 1.6].map(time => heat_color(tab, time, y, time_count: 3).a > 0) == colored
  }
}

test "a gene's card has its reads as given, and the table has its peak" {
  tab = open_page()
  open_files(tab)
  expect tab.texts(css("tbody td"))[..9]
    == ["G22", "G22", "−3.5", "dry", "", "G1", "G1", "+3.0", "dry"]
  tab.click("G1")
  expect tab.texts(css("#locus")) == ["G1, on chr 2A at 0.50 Mb"]
  expect tab.texts(css("#gene-card .time")) == ["wet", "wet", "dry", "dry", "+1 d"]
  expect tab.texts(css("#gene-card .reads")) == ["100", "200", "700", "1,800", "100"]
  expect tab.texts(css("#gene-card .wet .time")) == ["+1 d"]
  tab.click("G22")
  expect tab.texts(css("#locus")) == ["G22, with no position"]
}

test "the strip has her chromosomes, with no centromere, and says what it leaves off" {
  tab = open_page()
  open_files(tab)
  expect tab.texts(css(".strip .caption")) == ["chr 2A", "chr 7B"]
  expect tab.count(css(".arms span")) == 2
    and not tab.overflows_horizontally(css(".chromosome:first-child .caption"))
  expect tab.texts(css("#left-off")) == ["Leaves off 1 selected gene with no position"]
  expect tab.has_text(css("#stretch"), "chr 7B, 695–700 Mb: 14 of its 14 active genes")
  tab.click("Add box")
  expect selected_count(tab) == "20" and tab.count(css("#left-off")) == 0
}

test "the strip's keys are safe with no positions at all, and after an Undo takes its stretch away" {
  tab = open_page()
  open_files(
    tab,
    genes: small_genes().replace("2A,500", ",").replace("2A,900", ",").replace("7B,700000", ","),
  )
  expect tab.texts(css("#left-off")) == ["Leaves off 21 selected genes with no position"]
  tab.press_in(css(".strip"), "right")
  open_files(tab)
  tab.press_in(css(".strip"), "end")
  for _ in 0..2 { tab.press_in(css(".strip"), "ctrl+z") }
  expect tab.has_text(css("#stretch"), "The busiest stretch is chr 4")
}

test "the search and the hierarchy have her names, even if genes share one" {
  tab = open_page()
  twins = "T1,twin,,,,10,10,10,10,10\nT2,twin,,,,10,10,10,10,10\nT3,twin,,,,0,0,0,0,0\nT4,twin,,,,0,0,0,0,0"
  open_files(tab, genes: small_genes() + twins)
  tab.type("Find a gene or a function", "twin")
  expect tab.texts(css(".found")) == ["twin", "twin", "twin", "twin"]
  follow(tab, "dehydrins")
  tab.click(role(:tab, "Hierarchy"))
  expect tab.texts(role(:treeitem)) == [
    "stress 6 of 6 selected", "drying 6 of 6 selected", "dehydrins 6 of 6 selected",
    "protection 6 of 6 selected", "growth 14 of 14 selected",
  ]
}

test "long loci aren't cut off, a lone gray curve can be seen, and it all fits a phone" {
  tab = open_page()
  open_files(tab, genes: small_genes().replace("\nG", "\nTraesCS2A02G12340"))
  for column in [1, 2] {
    expect not tab.overflows_horizontally(css("tbody tr:nth-child(3) td:nth-child({column})"))
  }

  (x, y) = chart_pixel(tab, 1.6, -3.45, time_count: 3)
  expect [-1.0, 0.0, 1.0].sum(it => tab.color_at(css("#all-curves"), x, y + it).a) > 100
  tab.resize(340, 800)
  expect not tab.overflows_horizontally(css("html"))
  expect not tab.overflows_horizontally(css(".chromosome:first-child .caption"))
}

test "random use of her experiment doesn't break it" {
  set_time_limit(5m)
  tab = open_page()
  open_files(tab)
  tab.run_random_steps(60)
}
