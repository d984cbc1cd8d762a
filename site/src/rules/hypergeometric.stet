// The hypergeometric test asks how often genes that were drawn at random from the background would
// include as many of a function's members as the selection does.
import ./chance { Rarity, max_rarity, per_decade }

pub data Draw { background: Size, members: Size, selected: Size }
  where members <= background and selected <= background

pub fn Draw.fewest_hits(self) -> Int { max(0, @selected + @members - @background) }
pub fn Draw.most_hits(self) -> Int { min(@selected, @members) }

pub fn Draw.expected_hits(self) -> F64 {
  if @background == 0 { 0.0 } else { F64(@selected) * F64(@members) / F64(@background) }
}

// The probability of exactly this many hits.
pub fn Draw.chance_of(self, hits: Int) -> F64 {
  if @fewest_hits() <= hits <= @most_hits() { @ln_chance_of(hits).exp() } else { 0.0 }
}

// The rarity of this many hits or more.
pub fn Draw.rarity_of_at_least(self, hits: Int) -> Rarity {
  // It's no surprise to get as many hits as every selection must.
  claim if hits <= 0 or hits <= @selected - (@background - @members) { result == 0 }

  if hits <= @fewest_hits() { return 0 }
  if hits > @most_hits() { return max_rarity }

  var term = @ln_chance_of(hits), terms: List<F64> = [term]
  for count in hits..@most_hits() {
    term += @odds_of_one_more(count).ln()
    terms.push(term)
  }

  (-ln_of_sum(terms) / F64(10.0).ln() * F64(per_decade)).floor().to_int_clamped(0, max_rarity)
}

fn Draw.ln_chance_of(self, hits: Int) -> F64 {
  ln_choose(@members, hits)
    + ln_choose(@background - @members, @selected - hits)
    - ln_choose(@background, @selected)
}

// This is chance_of(hits + 1) / chance_of(hits), which is far quicker to work out than either.
fn Draw.odds_of_one_more(self, hits: Int) -> F64 {
  untouched = @background - @members - @selected + hits
  F64(@members - hits) * F64(@selected - hits) / (F64(hits + 1) * F64(untouched + 1))
}

fn ln_choose(all: Int, chosen: Int) -> F64 {
  F64(all + 1).ln_gamma() - F64(chosen + 1).ln_gamma() - F64(all - chosen + 1).ln_gamma()
}

// Adds numbers that are given as logarithms. They're scaled by the largest, so the sum can't
// underflow.
fn ln_of_sum(logarithms: [F64]) -> F64 {
  var largest = logarithms[0]
  for logarithm in logarithms { largest = max(largest, logarithm) }
  largest + logarithms.sum(logarithm => (logarithm - largest).exp()).ln()
}
