import ./house { appeal, rising, rules }

test "the value rises by the cap, rounded down to a dollar" {
  expect next_value(rules, 200_000, rising) == 206_000
  expect next_value(rules, 200_033, rising) == 206_033  // not 206,033.99
}

test "inflation takes the place of the cap only if it's lower" {
  expect next_value(rules, 200_000, TaxYear { ..rising, inflation_percent: 1.4 }) == 202_800
  expect next_value(rules, 200_000, TaxYear { ..rising, inflation_percent: 7 }) == 206_000
  expect next_value(rules, 200_000, TaxYear { ..rising, inflation_percent: -0.3 }) == 199_400
}

test "an addition goes on after the cap" {
  expect next_value(rules, 200_000, TaxYear { ..rising, additions: 50_000 }) == 256_000
}

test "the market value is a ceiling, even on an addition" {
  expect next_value(rules, 600_000, rising) == 500_000
  expect next_value(rules, 200_000, TaxYear { ..rising, additions: 400_000 }) == 500_000
}

test "only a resetting sale lifts the cap" {
  expect next_value(rules, 200_000, TaxYear { ..rising, sale: :resetting }) == 500_000
  expect next_value(rules, 200_000, TaxYear { ..rising, sale: :exempt }) == 206_000
}

fn pairs(case: Case) -> List<(Int, Int)> {
  carry_forward(case).map(values => (Int(values.original), Int(values.corrected)))
}

test "the correction compounds, takes in an addition, and stops at a reset" {
  case = house.case([
    rising,
    TaxYear { year: 2023, market_value: 600_000, additions: 50_000 },
    TaxYear { year: 2024, market_value: 650_000, sale: :resetting },
    TaxYear { year: 2025, market_value: 700_000 },
  ])
  expect pairs(case) == [
    (400_000, 300_000),
    (412_000, 309_000),
    (474_360, 368_270),
    (650_000, 650_000),
    (669_500, 669_500),
  ]
}

test "a buyer's appeal of the reset value carries forward" {
  var case = house.case([rising])
  case.years[0].sale = :resetting
  expect pairs(case) == [(400_000, 300_000), (412_000, 309_000)]
}

test "a value that the cap held below the corrected market value stays as it is" {
  capped = Appeal { ..appeal, original_taxable_value: 250_000 }
  expect pairs(house.case([rising], capped)) == [(250_000, 250_000), (257_500, 257_500)]
}

test "a decision can set the taxable value itself" {
  ordered = Appeal { ..appeal, original_taxable_value: 250_000, corrected_taxable_value: 200_000 }
  expect pairs(house.case([rising], ordered)) == [(250_000, 200_000), (257_500, 206_000)]
}

// The corrected values in 2022 and 2023, if 2022 has these facts and a decision.
fn decided_values(facts: TaxYear, market: Dollars, set_value: Dollars? = none) -> List<Int> {
  decision = Decision { corrected_market_value: market, corrected_taxable_value: set_value }
  case = house.case([TaxYear { ..facts, decision }, TaxYear { ..rising, year: 2023 }])
  pairs(case)[1..].map(pair => pair.1)
}

test "a later decision lowers the value to the least that it gives, and later years carry on" {
  expect decided_values(rising, 200_000) == [200_000, 206_000]
  expect decided_values(rising, 200_000, 100_000) == [100_000, 103_000]
  expect decided_values(rising, 450_000, 100_000) == [100_000, 103_000]
}

test "a later decision never raises the value" {
  expect decided_values(rising, 450_000) == [309_000, 318_270]
  expect decided_values(rising, 450_000, each(309_000, 309_001, 450_000)) == [309_000, 318_270]
}

test "a later decision comes after that year's additions and reset" {
  expect decided_values(TaxYear { ..rising, additions: 50_000 }, 320_000) == [320_000, 329_600]
  expect decided_values(TaxYear { ..rising, sale: :resetting }, 450_000) == [450_000, 463_500]
}

fn frozen_for(freeze_years: Int, later: [TaxYear]) -> List<(Int, Int)> {
  pairs(house.case(later, Appeal { ..appeal, freeze_years }))[1..]
}

fn rising_in(year: Int) -> TaxYear { TaxYear { ..rising, year } }

test "a freeze holds the corrected value, and then the cap starts from it" {
  later = [rising, rising_in(2023), rising_in(2024)]
  expect frozen_for(1, later) == [(412_000, 300_000), (424_360, 309_000), (437_090, 318_270)]
  expect frozen_for(2, later) == [(412_000, 300_000), (424_360, 300_000), (437_090, 309_000)]
  expect frozen_for(each(3, 4, 9999), later).map(pair => pair.1) == [300_000, 300_000, 300_000]
}

test "a frozen year takes in its additions, and an exempt sale changes nothing" {
  later = [TaxYear { ..rising, additions: 50_000 }, TaxYear { ..rising_in(2023), sale: :exempt }]
  expect frozen_for(2, later) == [(462_000, 350_000), (475_860, 350_000)]
}

test "whatever lowers a frozen year stands, and the freeze goes on from there" {
  fallen = each(
    TaxYear { ..rising, inflation_percent: -10 },
    TaxYear { ..rising, market_value: 270_000 },
    TaxYear { ..rising, decision: Decision { corrected_market_value: 270_000 } },
  )
  expect frozen_for(2, [fallen, rising_in(2023)]).map(pair => pair.1) == [270_000, 270_000]
}

test "a resetting sale ends the freeze for good" {
  sold = TaxYear { year: 2022, market_value: 450_000, sale: :resetting }
  expect frozen_for(3, [sold, rising_in(2023)]) == [(450_000, 450_000), (463_500, 463_500)]

  decided = TaxYear { ..sold, decision: Decision { corrected_market_value: 400_000 } }
  expect frozen_for(3, [decided, rising_in(2023)]) == [(450_000, 400_000), (463_500, 412_000)]
}

test "a buyer's appeal of the reset value keeps its freeze" {
  var case = house.case([rising], Appeal { ..appeal, freeze_years: 1 })
  case.years[0].sale = :resetting
  expect pairs(case) == [(400_000, 300_000), (412_000, 300_000)]
}

test "a frozen year opens a gap where there was none" {
  capped = Appeal { ..appeal, original_taxable_value: 250_000, freeze_years: 1 }
  expect pairs(house.case([rising], capped)) == [(250_000, 250_000), (257_500, 250_000)]
  expect frozen_for(2, [TaxYear { ..rising, market_value: 200_000 }, rising_in(2023)])
    == [(200_000, 200_000), (206_000, 200_000)]
}
