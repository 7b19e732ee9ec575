import ./cases { Appeal }
import ./house { rising, won }
import ./values

fn benefit_of(corrected_market_value: Dollars, later: [TaxYear]) -> Benefit {
  case = house.case(later, Appeal { ..house.appeal, corrected_market_value })
  case.check()
  through = case.last_year()
  corrected = values.corrected_values(case, through)
  find_benefit(case.years, values.original_values(case), corrected, through)
}

test "the benefit grows while both values are capped" {
  expect benefit_of(300_000, [rising]) == :continues(Standing { year: 2022, gap: 103_000 })
}

test "a resetting sale ends the benefit, and an exempt one doesn't" {
  expect benefit_of(300_000, [TaxYear { ..rising, sale: :resetting }])
    == :ends(Ending { year: 2022, cause: :sale })
  expect benefit_of(300_000, [TaxYear { ..rising, sale: :exempt }]) is :continues(_)
}

test "a fall in the market ends the benefit, and a recovery doesn't bring it back" {
  recovery = TaxYear { year: 2023, market_value: 500_000 }
  expect benefit_of(300_000, [TaxYear { year: 2022, market_value: 309_000 }, recovery])
    == :ends(Ending { year: 2022, cause: :market_value })
  expect benefit_of(300_000, [TaxYear { year: 2022, market_value: 309_001 }, recovery])
    == :continues(Standing { year: 2023, gap: 1 })
}

test "falling prices can round a tiny gap away" {
  expect benefit_of(399_999, [TaxYear { ..rising, inflation_percent: -0.0001 }]) is :continues(_)
  expect benefit_of(399_999, [TaxYear { ..rising, inflation_percent: -50.0001 }])
    == :ends(Ending { year: 2022, cause: :rounding })
}

test "a sale is the cause only if it's what closed the gap" {
  fallen = TaxYear { year: 2022, market_value: 250_000, inflation_percent: -1 }
  by_market: Benefit = :ends(Ending { year: 2022, cause: :market_value })
  expect benefit_of(300_000, [TaxYear { ..fallen, sale: :exempt }]) == by_market
  expect benefit_of(300_000, [fallen, TaxYear { ..fallen, year: 2023, sale: :resetting }])
    == by_market
}

test "a resetting sale is the cause even if the market would have closed the gap that year" {
  expect benefit_of(300_000, [TaxYear { year: 2022, market_value: 250_000, sale: :resetting }])
    == :ends(Ending { year: 2022, cause: :sale })
}

test "an appeal that changes no taxable value has no benefit" {
  expect benefit_of(400_000, [rising]) == :never_began
}

test "a benefit that stops and starts again runs out after its last gap" {
  sold = TaxYear { ..rising, sale: :resetting }
  decided = won(TaxYear { year: 2023, market_value: 500_000 }, 450_000)
  expect benefit_of(300_000, [sold, decided]) == :continues(Standing { year: 2023, gap: 50_000 })
  expect benefit_of(300_000, [sold, decided, TaxYear { year: 2024, market_value: 460_000 }])
    == :ends(Ending { year: 2024, cause: :market_value })
}

test "a later decision can begin a benefit that the appeal didn't" {
  expect benefit_of(400_000, [won(rising, 412_000)]) == :never_began
  expect benefit_of(400_000, [won(rising, 411_999)]) == :continues(Standing { year: 2022, gap: 1 })
}

test "the cause goes by the market value that a decision corrects" {
  halved = TaxYear { ..rising, inflation_percent: -50.0001 }
  expect benefit_of(399_999, [won(halved, 199_999)])
    == :ends(Ending { year: 2022, cause: :market_value })
  expect benefit_of(399_999, [won(halved, 200_000)])
    == :ends(Ending { year: 2022, cause: :rounding })
}
