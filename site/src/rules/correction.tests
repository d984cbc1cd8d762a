import ./chance { chance_text, five_percent }

fn corrected_texts(ps: [F64]) -> List<Text> {
  rarities: List<Rarity> = ps.map(p => (-p.log10() * 1e6).to_int_clamped(0, max_rarity))
  corrected(rarities.sorted().reversed()).map(q => chance_text(q))
}

test "each p is scaled by the tests over its rank, and takes a later one's q if that's less" {
  // Scaled, these are 0.005, 0.075, 0.0533, 0.5 and 0.9.
  expect corrected_texts([0.001, 0.03, 0.032, 0.4, 0.9])
    == ["0.0050", "0.053", "0.053", "0.50", "0.90"]
}

test "tests that found nothing still make the correction stricter" {
  expect corrected_texts([0.02]) == ["0.020"]
  expect corrected_texts([0.02, 1.0, 1.0, 1.0]) == ["0.080", "1.0", "1.0", "1.0"]
}

test "ties get the same q, and there may be no tests" {
  expect corrected_texts([0.01, 0.01, 0.8, 0.8]) == ["0.020", "0.020", "0.80", "0.80"]
  expect corrected([]) == []
}

// The proofs take the penalty as given, so this tries every rank, for up to 200 tests. That's more
// than an invented experiment has, though her own may have 5,000.
test "the penalty is the logarithm of tests over rank, rounded up" {
  for tests in 1..=200 {
    for rank in 1..=tests {
      (ratio, millionths) = (F64(tests) / F64(rank), F64(penalty(rank, tests)))
      expect F64(10.0).pow((millionths - 1.0) / 1e6) < ratio <= F64(10.0).pow(millionths / 1e6)
    }
  }
}

// Each p is 10^(-step / 10), which crowds them around the cutoff and makes many ties.
type Step = Int where 0 <= it <= 40

// Benjamini and Hochberg find the last rank k whose p is under 0.05 * k / m, and take all up to it.
test "the significant results are those that the textbook's procedure picks" (steps: List<Step>) {
  ranked = steps.sorted().reversed()
  var picked = 0
  for at, step in ranked {
    // A result that's exactly on the line isn't significant, however the floats round.
    if F64(10.0).pow(-F64(step) / 10.0) * F64(ranked.size) < 0.05 * F64(at + 1) - 1e-12 {
      picked = at + 1
    }
  }

  qs = corrected(ranked.map(step => Rarity(step * 100_000)))
  expect every at, q in qs { (q >= five_percent) == (at < picked) }
  expect every at in 1..qs.size { ranked[at - 1] != ranked[at] or qs[at - 1] == qs[at] }
}

test "a q of exactly 0.05 isn't significant" {
  // 0.01 * 5 / 1 is 0.05.
  expect corrected([2_000_000, 0, 0, 0, 0])[0] == five_percent - 1
  expect corrected([2_000_001, 0, 0, 0, 0])[0] == five_percent
}
