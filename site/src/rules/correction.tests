import ./chance { chance_text }

fn corrected_texts(ps: [F64]) -> List<Text> {
  rarities: List<Rarity> = ps.map(p => (-p.log10() * 1e6).to_int_clamped(0, max_rarity))
  corrected(rarities.sorted().reversed()).map(q => chance_text(q))
}

test "each p is scaled by the tests over its rank, and takes a later one's q if that's less" {
  // Scaled, these are 0.005, 0.075, 0.0533, 0.5 and 0.9.
  expect corrected_texts([0.001, 0.03, 0.032, 0.4, 0.9])
    == ["0.0050", "0.053", "0.053", "0.50", "0.90"]
}

test "tests that found nothing still make the correction stricter" {
  expect corrected_texts([0.02]) == ["0.020"]
  expect corrected_texts([0.02, 1.0, 1.0, 1.0]) == ["0.080", "1.0", "1.0", "1.0"]
}

test "ties get the same q, and there may be no tests" {
  expect corrected_texts([0.01, 0.01, 0.8, 0.8]) == ["0.020", "0.020", "0.80", "0.80"]
  expect corrected([]) == []
}
