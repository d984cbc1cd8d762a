fn link_of(query: Str) -> Link {
  parts = Map.of(query.split('&').list(), it => (Text(it.cut('=').0), Text(it.cut('=').1 else "")))
  Link.read(name => parts.get(name))
}

test "each part of a link is read back as it was written" {
  boxes = [TimeBox { first: 1, last: 2, low: -70, high: 70 }]
  href = write_link("own", boxes, false, "growth", 45, "G1")
  expect "{href}"
    == "?experiment=own&boxes=1.2.-70.70.through&depth=uncorrected&function=growth&fold=45&gene=G1"
  link = link_of("{href}"[1..])
  expect link.is_own() and link.seed() is none and link.boxes_within(3) == boxes
  expect link.corrects_depth() == false and link.likeness() == 45
  expect link.function == "growth" and link.gene == "G1"
}

test "only a link to her own experiment may leave out its boxes, or choose about depth" {
  (own, invented) = (link_of("experiment=own&depth=un"), link_of("experiment=2&depth=un"))
  expect own.boxes_within(3) == [] and own.corrects_depth() is none
  expect invented.boxes_within(12) is none and invented.corrects_depth() == true
}

test "any boxes are read back as they were written" (boxes: List<TimeBox>) {
  expect read_boxes(write_boxes(boxes), 24) == boxes
}

test "damaged boxes are refused" {
  text = each(
    "4.6.0",
    "6.4.0.10.inside",
    "4.12.0.10.inside",
    "4.6.10.0.inside",
    "4.6.0.601.inside",
    "4.6.0.10.over",
    "4.6.0.10.inside_",
  )
  expect read_boxes(text, 12) is none
}
