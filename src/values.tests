const rules = Rules { cap_percent: 3 }
const rising = TaxYear { year: 2022, market_value: 500_000 }

test "the value rises by the cap, rounded down to a dollar" {
  expect next_value(rules, 200_000, rising) == 206_000
  expect next_value(rules, 200_033, rising) == 206_033  // not 206,033.99
}

test "inflation takes the place of the cap only if it's lower" {
  expect next_value(rules, 200_000, TaxYear { ..rising, inflation_percent: 1.4 }) == 202_800
  expect next_value(rules, 200_000, TaxYear { ..rising, inflation_percent: 7 }) == 206_000
  expect next_value(rules, 200_000, TaxYear { ..rising, inflation_percent: -0.3 }) == 199_400
}

test "an addition goes on after the cap" {
  expect next_value(rules, 200_000, TaxYear { ..rising, additions: 50_000 }) == 256_000
}

test "the market value is a ceiling, even on an addition" {
  expect next_value(rules, 600_000, rising) == 500_000
  expect next_value(rules, 200_000, TaxYear { ..rising, additions: 400_000 }) == 500_000
}

test "only a resetting sale lifts the cap" {
  expect next_value(rules, 200_000, TaxYear { ..rising, sale: :resetting }) == 500_000
  expect next_value(rules, 200_000, TaxYear { ..rising, sale: :exempt }) == 206_000
}
