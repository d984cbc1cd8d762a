import ./chance { five_percent }

type Few = Int where 0 <= it <= 10

// These were worked out apart from this code, with exact whole numbers. Each is the background,
// the members, the selected, the hits and the rarity.
const exact_answers: List<(Size, Size, Size, Int, Int)> = [
  (20, 5, 6, 5, 3_412_292),
  (4500, 60, 200, 1, 28_803),
  (4500, 60, 200, 3, 298_452),
  (4500, 60, 200, 9, 2_934_643),
  (4500, 60, 200, 45, 49_582_119),
  (4500, 900, 2000, 200, 0),
  (4500, 900, 2000, 430, 1_867_744),
  (4500, 400, 400, 400, 584_538_506),
  (4500, 4000, 4400, 3950, 21_968_007),
  (4625, 5, 1, 1, 2_966_141),
  (4625, 5, 4624, 5, 469),
  (4625, 400, 1, 1, 1_063_051),
  (4625, 400, 4624, 400, 39_285),
  (4625, 400, 4500, 398, 3_042_732),
  (4625, 5, 5, 5, 16_245_438),
  (20, 1, 1, 1, 1_301_029),
]

test "it agrees with exact arithmetic for thousands of genes, even below the least float" {
  for (background, members, selected, hits, rarity) in exact_answers {
    expect Draw { background, members, selected }.rarity_of_at_least(hits) == rarity
  }
}

// Each bit is a gene, and the lowest bits are the function's members.
fn hits_of_every_selection(draw: Draw) -> List<Int> {
  var hits = List<Int>()
  for bits in 0..(1 << draw.background) {
    if u64(bits).count_ones() != draw.selected { continue }
    hits.push(u64(bits % (1 << draw.members)).count_ones())
  }

  hits
}

test "it agrees with trying every possible selection" (a: Few, b: Few, background: Few) {
  draw = Draw { background, members: min(a, background), selected: min(b, background) }
  outcomes = hits_of_every_selection(draw)
  for hits in 0..=background + 1 {
    exactly = F64(outcomes.count(found => found == hits)) / F64(outcomes.size)
    at_least = F64(outcomes.count(found => found >= hits)) / F64(outcomes.size)
    tail = F64(10.0).pow(-F64(draw.rarity_of_at_least(hits)) / 1e6)
    expect draw.chance_of(hits).is_near(exactly, 1e-9)
    expect tail.is_near(at_least, 3e-6)
  }

  expect draw.expected_hits().is_near(F64(outcomes.sum()) / F64(outcomes.size), 1e-9)
}

// 4,625 is the number of active genes in experiment 1. Her own may have up to 40,000.
type Members = Int where 5 <= it <= 400
type Selected = Int where 0 <= it <= 4625

test "among 4,625 genes, more hits are rarer, and no more than chance gives are never significant" (
  members: Members,
  selected: Selected,
) {
  draw = Draw { background: 4625, members, selected }
  var before = 0
  for hits in draw.fewest_hits()..=draw.most_hits() {
    rarity = draw.rarity_of_at_least(hits)
    expect before <= rarity < max_rarity
    expect F64(hits) > draw.expected_hits() or rarity < five_percent
    before = rarity
  }
}

// The same overlap is as unlikely whichever of the two groups is thought of as the one that's
// drawn.
test "among 4,625 genes, the function and the selection can change places" (
  members: Members,
  selected: Selected,
  hits: Members,
) {
  draw = Draw { background: 4625, members, selected }
  swapped = Draw { background: 4625, members: selected, selected: members }
  expect (draw.rarity_of_at_least(hits) - swapped.rarity_of_at_least(hits)).abs() <= 1
}
