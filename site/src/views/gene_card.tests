import test_tabs { css }
import ../invented/experiment { place_of }
import ../own/small_files { gene_heading }
import ../page_helpers { boxes_shown, open_files, open_page, selected_count }
import ../plain_model { active_genes, plain_times, rises_in_deep_drought }

with test_tabs

const button = "Select genes that respond like this"

test "at the invented twelve times, a gene that only rises on days 6 and 8 is like no flat one" {
  var genes = "{gene_heading},{plain_times.join(",")}\n"
  for (locus, reads) in List.filled_by(20, at => ("F{at}", 100)) + [("S", 3200), ("O", 3)] {
    genes.add("{locus},,,,growth,100,100,100,{reads},{reads},100,100,100,100,100,100,100\n")
  }

  tab = open_page()
  open_files(tab, genes: genes)
  tab.click("S")
  tab.click(button)
  expect selected_count(tab) == "1" and tab.texts(css("tbody button")) == ["S"]
}

test "in experiment 1, no other gene responds like Dr3g1011" {
  tab = open_page("/?experiment=1&boxes=&gene=Dr3g1011")
  tab.click(button)
  expect selected_count(tab) == "1" and boxes_shown(tab).size == 11
  expect tab.texts(css("tbody td"))[1] == "Dr3g1011"
}

test "the genes that respond like DHN2 give leads, and a reload keeps them" {
  tab = open_page()
  tab.type("Find a gene or a function", "DHN2")
  tab.press("enter")
  tab.click(button)
  expect selected_count(tab) == "66" and boxes_shown(tab).size == 11
  expect tab.texts(css("#test-summary")) == ["14 of 150 tested have q < 0.05, folded into 7 leads"]
  expect tab.texts(css(".finding .name, .finding .hits, .finding .q"))[..3]
    == ["starch breakdown", "10 of 53", "3.1e-7"]
  tab.reload()
  expect selected_count(tab) == "66"
}

test "a gene's name opens its card, from which its lookalikes can be selected" {
  top = active_genes().filter(rises_in_deep_drought).max_by(it => it.highest())
    else panic("some are selected")
  gene = top.gene
  tab = open_page()
  tab.click(gene.name())
  expect tab.texts(css("#gene-card .reads")) == gene.reads.map(reads => Int(reads).with_commas())
  expect tab.texts(css("#gene-card .relatives button")) == top.labels
  expect tab.texts(css("#locus")) == [
    "{gene.locus}, on chr {place_of(gene).chromosome + 1} at {(F64(place_of(gene).kilobase) / 1000.0).to_fixed(2)} Mb",
  ]

  // Day 12 has the most reads, so its bar is the full width.
  bars = tab.bounding_boxes(css(".reads-bar"))
  expect (bars[6].x + bars[6].width).is_near(tab.bounding_boxes(css(".reads"))[6].x, 1.0)
  expect (bars[4].width / bars[6].width).is_near(F64(gene.reads[4]) / F64(gene.reads[6]), 0.01)

  tab.click("Shuts down")
  expect tab.has_text(css("#gene-card"), "Not selected")
  tab.click(button)
  expect tab.has_text(css("#gene-card"), "Selected gene") and tab.count(css(".box")) == 11
  expect tab.bounding_box(css(".tally")).y >= 0.0
  tab.click("Unpin {gene.name()}")
  expect tab.count(css("#trace-name")) == 0
}

test "until a gene is pinned, the card has the followed function's strongest" {
  hits =
    active_genes().filter(it => rises_in_deep_drought(it) and it.functions.has("starch breakdown"))
  top = hits.max_by(it => it.highest()) else panic("some are selected")
  tab = open_page()
  tab.click(css(".name", text: "starch breakdown"))
  expect tab.texts(css("#gene-card .eyebrow, #gene-card h2"))
    == ["Strongest hit in starch breakdown", top.gene.name()]
}
