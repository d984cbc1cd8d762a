test "a probability is written with two significant digits" {
  expect chance_text(0) == "1.0"
  expect chance_text(301_030) == "0.50"
  expect chance_text(five_percent) == "0.050"
  expect chance_text(3_000_000) == "0.0010"
  expect chance_text(3_602_060) == "2.5e-4"
  expect chance_text(412_602_060) == "2.5e-413"
}

test "digits that round up to ten carry into the exponent" {
  expect chance_text(1) == "1.0"
  expect chance_text(3_000_001) == "0.0010"
  expect chance_text(7_000_001) == "1.0e-7"
}

test "five percent is where it says" {
  expect F64(10.0).pow(-decades(five_percent)) < 0.05
  expect F64(10.0).pow(-decades(five_percent - 1)) > 0.05
}
