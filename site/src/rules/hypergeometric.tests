type Few = Int where 0 <= it <= 10

// These were worked out apart from this code, with exact whole numbers. Each is the background,
// the members, the selected, the hits and the rarity.
const exact_answers: List<(Size, Size, Size, Int, Int)> = [
  (20, 5, 6, 5, 3_412_292),
  (4500, 60, 200, 1, 28_803),
  (4500, 60, 200, 3, 298_452),
  (4500, 60, 200, 9, 2_934_643),
  (4500, 60, 200, 45, 49_582_119),
  (4500, 900, 2000, 200, 0),
  (4500, 900, 2000, 430, 1_867_744),
  (4500, 400, 400, 400, 584_538_506),
  (4500, 4000, 4400, 3950, 21_968_007),
]

test "it agrees with exact arithmetic at full size, even below the least float" {
  for (background, members, selected, hits, rarity) in exact_answers {
    expect Draw { background, members, selected }.rarity_of_at_least(hits) == rarity
  }
}

// Each bit is a gene, and the lowest bits are the function's members.
fn hits_of_every_selection(draw: Draw) -> List<Int> {
  var hits = List<Int>()
  for bits in 0..(1 << draw.background) {
    if u64(bits).count_ones() != draw.selected { continue }
    hits.push(u64(bits % (1 << draw.members)).count_ones())
  }

  hits
}

test "it agrees with trying every possible selection" (a: Few, b: Few, background: Few) {
  draw = Draw { background, members: min(a, background), selected: min(b, background) }
  outcomes = hits_of_every_selection(draw)
  for hits in 0..=background + 1 {
    exactly = F64(outcomes.count(found => found == hits)) / F64(outcomes.size)
    at_least = F64(outcomes.count(found => found >= hits)) / F64(outcomes.size)
    tail = F64(10.0).pow(-F64(draw.rarity_of_at_least(hits)) / 1e6)
    expect draw.chance_of(hits).is_near(exactly, 1e-9)
    expect tail.is_near(at_least, 3e-6)
  }

  expect draw.expected_hits().is_near(F64(outcomes.sum()) / F64(outcomes.size), 1e-9)
}
