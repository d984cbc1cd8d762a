// The Benjamini-Hochberg correction for testing many functions at once. Among m tests, the one of
// rank k gets q = p * m / k, or a later one's q if that's smaller. With rarities, multiplying is
// subtracting, and the smaller probability is the greater rarity.
import ./chance { Rarity, max_rarity, per_decade }

// This is log10(tests / rank). It's rounded up, so that rounding can't flatter a result.
fn penalty(rank: Int, tests: Int) -> Rarity {
  ((F64(tests) / F64(rank)).log10() * F64(per_decade)).ceil().to_int_clamped(0, max_rarity)
}

spec fn scaled(ranked: [Rarity], at: Int) -> Int {
  require 0 <= at < ranked.size

  max(0, ranked[at] - penalty(at + 1, ranked.size))
}

// Whether q is the greatest of the scaled rarities from this position on.
spec fn is_best_from(ranked: [Rarity], at: Int, q: Int) -> Bool {
  require 0 <= at

  is_upper_bound = every later in at..ranked.size { q >= scaled(ranked, later) }
  is_upper_bound and any later in at..ranked.size { q == scaled(ranked, later) }
}

// Takes the p of every test, rarest first, and returns the q of each.
pub fn corrected(ranked: [Rarity]) -> List<Rarity> {
  proved require every later in 0..ranked.size {
    every earlier in 0..later { ranked[earlier] >= ranked[later] }
  }

  claim result.size == ranked.size
  claim every at, q in result { is_best_from(ranked, at, q) }

  // Correcting never makes a result look more significant than it did.
  claim every at, q in result { q <= ranked[at] }

  // A result is never left out as chance while a weaker one is called significant.
  claim every later in 0..result.size {
    every earlier in 0..later { result[earlier] >= result[later] }
  }

  var qs: List<Rarity> = List.filled(ranked.size, 0)
  var best: Rarity = 0
  for at in reverse 0..ranked.size {
    invariant best == if at < qs.size { qs[at] } else { 0 }
    invariant every done in at..qs.size { is_best_from(ranked, done, qs[done]) }

    best = max(best, ranked[at] - penalty(at + 1, ranked.size))
    qs[at] = best
  }

  qs
}
