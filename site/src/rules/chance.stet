// A probability is kept as its rarity, which is -log10(p) in millionths. A large function can have
// a p far below the least float, and whole numbers let the correction be proved exactly.

pub const per_decade = 1_000_000
pub const max_rarity = 1_000_000 * per_decade

pub type Rarity = Int where 0 <= it <= max_rarity

// This is the first rarity whose probability is under 0.05.
pub const five_percent: Rarity = 1_301_030

pub fn decades(rarity: Rarity) -> F64 { F64(rarity) / F64(per_decade) }

// Gives two significant digits, as in "0.034" or "2.5e-41".
pub fn chance_text(rarity: Rarity) -> Text {
  var exponent = rarity.ceil_div(per_decade)
  var digits = F64(10.0).pow(F64(exponent) - decades(rarity)).round_to(1)
  if digits >= 10.0 { (digits, exponent) = (1.0, exponent - 1) }
  if exponent > 3 { return "{digits.to_fixed(1)}e-{exponent}" }
  (digits / F64(10.0).powi(exponent)).to_fixed(exponent + 1)
}

// "0.050" could be on either side of the cutoff, so such a q gets four places. It's rounded down,
// or 0.04999 would read as 0.0500.
pub fn q_text(q: Rarity) -> Text {
  text = chance_text(q)
  if text != "0.050" { return text }
  ((F64(10.0).pow(-decades(q)) * 10_000.0).floor() / 10_000.0).to_fixed(4)
}
