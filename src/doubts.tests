import ./amounts { Tax }
import ./cases { Appeal, Decision, Levy }
import ./house

fn school(paid: Tax) -> Levy { Levy { body: "School", mills: 10, paid } }
fn county(paid: Tax) -> Levy { Levy { body: "County", mills: 5, paid } }
fn fire(paid: Tax) -> Levy { Levy { body: "Fire", mills: 1, paid } }

// The house, if it's appealed in `year`. It has a year for each list of levies, at $470,000.
fn billed(year: Year, claim_year: Year, levies: [List<Levy>]) -> Case {
  years = List.filled_by(levies.size, at => TaxYear {
    year: year + at,
    market_value: 470_000,
    levies: levies[at],
  })

  Case { rules: house.rules, appeal: Appeal { ..house.appeal, year, claim_year }, years }
}

fn to_check(case: Case) -> List<Doubt> { reports.rebuild(case).to_check }

fn missing(year: Year, body: Str, later_years: Int) -> Doubt {
  :missing_body(MissingBody { year, body, later_years })
}

test "every kind in one case, where old years and years with no levies miss no body" {
  case = billed(2021, 2026, [
    [school(4000), county(2000)],
    [county(2060)],
    [county(2000)],
    [],
    [fire(450.20)],
  ])
  expect to_check(case) == [
    :payment_differs(Payment { year: 2023, body: "County" }),
    missing(2023, "School", later_years: 1),
    missing(2023, "Fire", later_years: 0),
    :no_levies(WholeYear { year: 2024 }),
    missing(2025, "County", later_years: 0),
    :year_not_given(WholeYear { year: 2026 }),
  ]
}

test "a body can be missing before its first levy, and again after it" {
  case = billed(2023, 2026, [
    [school(4000), county(2000)],
    [county(2000)],
    [fire(424.36)],
    [county(2185.45), school(4370.90)],
  ])
  expect to_check(case) == [
    missing(2023, "Fire", later_years: 2),
    :payment_differs(Payment { year: 2024, body: "County" }),
    missing(2024, "School", later_years: 1),
    missing(2025, "County", later_years: 0),
  ]
}

test "a levy of 0 mills counts as given, and a year with no gap misses no body" {
  var case = billed(2021, 2025, [
    [county(2000)],
    [county(2060), Levy { body: "School", mills: 0, paid: 0 }],
    [school(4700)],
  ])
  case.years[2].sale = :resetting
  expect to_check(case) == []

  _ = case.years[1].levies.pop()
  expect to_check(case) == [missing(2022, "School", later_years: 0)]
}

test "additions that equal the market value end the gap, and earlier years still miss a body" {
  var case =
    billed(2024, 2026, [[county(2000), school(4000)], [county(2060)], [county(2350), school(4700)]])
  case.years[2].additions = 470_000
  expect reports.rebuild(case).total.refund == 2015
  expect to_check(case) == [missing(2025, "School", later_years: 0)]
}

test "a year after the claim's can miss a body" {
  expect to_check(billed(2021, 2021, [[county(2000), fire(400)], [county(2060)]]))
    == [missing(2022, "Fire", later_years: 0)]
}

test "a set value that isn't used comes first in its year, even one that's too old" {
  var case = billed(2021, 2026, [[county(1)], [county(1)]])
  case.years[1].decision = Decision {
    corrected_market_value: 470_000,
    corrected_taxable_value: 309_001,
  }

  expect to_check(case)[..3] == [
    :payment_differs(Payment { year: 2021, body: "County" }),
    :set_value_not_used(SetValue { year: 2022, set_value: 309_001 }),
    :payment_differs(Payment { year: 2022, body: "County" }),
  ]
}

test "a set value that's the year's own, or lower, isn't pointed out" {
  var case = billed(2021, 2022, [[county(2000)], [county(2060)]])
  case.years[1].decision = Decision {
    corrected_market_value: 470_000,
    corrected_taxable_value: each(309_000, 308_999),
  }

  expect to_check(case) == []
}

test "a gap that a later decision opens again is checked like any other" {
  var case = billed(2021, 2024, [[county(2000)], [], []])
  case.years[1].sale = :resetting
  expect to_check(case) == []

  case.years[2].decision = Decision { corrected_market_value: 400_000 }
  expect to_check(case)
    == [:no_levies(WholeYear { year: 2023 }), :year_not_given(WholeYear { year: 2024 })]
}

fn spanned(year: Year, refund_before: Usd) -> Doubt {
  :refund_spans_sale(SpannedSale { year, refund_before })
}

test "each resetting sale between two refunds is pointed out, first in its year" {
  var case = billed(2021, 2024, [[county(2000)], [county(2060)], [county(2350)], [county(2350)]])
  case.years[1].sale = :exempt
  case.years[2].sale = :resetting
  case.years[3].sale = :resetting
  expect to_check(case) == []

  case.years[3].decision = Decision {
    corrected_market_value: 400_000,
    corrected_taxable_value: 400_000,
  }

  expect to_check(case) == [spanned(2023, 1015), spanned(2024, 1015)]

  case.years[2].decision = Decision { corrected_market_value: 300_000 }
  case.years[2].levies = [county(2351)]
  expect to_check(case) == [
    spanned(2023, 1015),
    :payment_differs(Payment { year: 2023, body: "County" }),
    spanned(2024, 1865),
  ]
}

test "a saving that's too old or unpaid isn't a refund on its side of a sale" {
  var case = billed(2021, 2022, [[county(2000)], [county(2350)]])
  case.years[1].sale = :resetting
  case.years[1].decision = Decision { corrected_market_value: 400_000 }
  expect to_check(case) == [spanned(2022, 500)]

  match each(0..3) {
    0 => case.rules.refund_years = 0
    1 => case.years[0].levies = [county(0)]
    else => case.years[1].levies = [county(0)]
  }

  expect not to_check(case).any(doubt => doubt is :refund_spans_sale(_))
}
