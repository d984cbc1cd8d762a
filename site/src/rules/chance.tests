test "a probability is written with two significant digits" {
  expect chance_text(0) == "1.0"
  expect chance_text(301_030) == "0.50"
  expect chance_text(five_percent) == "0.050"
  expect chance_text(3_000_000) == "0.0010"
  expect chance_text(3_602_060) == "2.5e-4"
  expect chance_text(412_602_060) == "2.5e-413"
}

test "digits that round up to ten carry into the exponent" {
  expect chance_text(1) == "1.0"
  expect chance_text(3_000_001) == "0.0010"
  expect chance_text(7_000_001) == "1.0e-7"
}

test "five percent is where it says" {
  expect F64(10.0).pow(-decades(five_percent)) < 0.05
  expect F64(10.0).pow(-decades(five_percent - 1)) > 0.05
}

test "any probability is written to within half of its last digit" (rarity: Rarity) {
  (written, power) = chance_text(rarity).cut('e')
  digits = written.to_float() else panic("{written} isn't a number")
  exponent = (power else "0").to_float() else panic("the exponent isn't a number")
  exact = F64(10.0).pow(-decades(rarity) - exponent)
  last_digit = F64(10.0).pow((digits * 1.001).log10().floor() - 1.0)
  expect (digits - exact).abs() <= 0.501 * last_digit
}

fn check_written_q(q: Rarity) {
  text = q_text(q)
  written = text.to_float() else panic("{text} isn't a number")
  expect (written < 0.05) == (q >= five_percent)
  if chance_text(q) == "0.050" {
    expect text.size == 6 and written <= F64(10.0).pow(-decades(q)) < written + 0.0001
  } else {
    expect text == chance_text(q)
  }
}

test "every q from 0.048 to 0.052 is written on its own side of the cutoff" {
  for q in 1_283_000..1_319_000 { check_written_q(q) }
}

test "any q is written on its own side of the cutoff" (q: Rarity) { check_written_q(q) }

test "a q that would be written as 0.050 has four places, rounded down" {
  expect q_text(1_301_117) == "0.0499"  // This is 0.04999.
  expect q_text(five_percent) == "0.0499"

  // The correction gives this for exactly 0.05 (see correction.tests).
  expect q_text(five_percent - 1) == "0.0500"
}
