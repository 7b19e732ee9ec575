import ./amounts { Tax }
import ./benefits { Ending }
import ./cases { Decision, Levy }
import ./house

// The county takes 5 mills, and the school 10 mills after an exemption.
fn levies(county: Tax, school: Tax) -> List<Levy> {
  [
    Levy { body: "County", mills: 5, paid: county },
    Levy { body: "School", mills: 10, exemption: 25_000, paid: school },
  ]
}

// The first year is too old, the school's 2023 bill was $500 short, and a sale resets 2024.
const sold = house.case(
  [
    TaxYear { year: 2022, market_value: 450_000, levies: levies(2060, 3870) },
    TaxYear { year: 2023, market_value: 500_000, levies: levies(2121.80, 3493.60) },
    TaxYear { year: 2024, market_value: 520_000, sale: :resetting, levies: levies(9999, 9999) },
  ],
  levies: levies(2000, 3750),
)

test "refunds by year and by taxing body" {
  report = rebuild(sold)
  expect report.years.map(rebuilt => rebuilt.total) == [
    Saving { too_old: 1500 },
    Saving { refund: 1545 },
    Saving { refund: 1091.35, unpaid: 500 },
    Saving {},
  ]
  expect report.bodies == Map.of_pairs([
    ("County", Saving { refund: 1045.45, too_old: 500 }),
    ("School", Saving { refund: 1590.90, unpaid: 500, too_old: 1000 }),
  ])
  expect report.total == Saving { refund: 2636.35, unpaid: 500, too_old: 1500 }
  expect report.benefit == :ends(Ending { year: 2024, cause: :sale })
}

test "bodies are listed in the order of their first bills, even if they save nothing" {
  var case = copy sold
  case.years[0].levies.reverse()
  case.years[3].levies.insert(0, Levy { body: "Airport", mills: 1, paid: 520 })
  bodies = rebuild(case).bodies
  expect bodies.keys() == ["School", "County", "Airport"]
  expect bodies["Airport"] == Saving {}
}

test "only the years of the appeal and of later decisions have their market values corrected" {
  var case = copy sold
  expect rebuild(case).years.map(rebuilt => Int(rebuilt.market_value))
    == [300_000, 450_000, 500_000, 520_000]

  case.years[2].decision = Decision { corrected_market_value: 480_000 }
  expect rebuild(case).years.map(rebuilt => Int(rebuilt.market_value))
    == [300_000, 450_000, 480_000, 520_000]
}

test "an old year needs no bills to pass its value forward" {
  var case = copy sold
  case.years[0].levies.clear()
  expect rebuild(case).total == Saving { refund: 2636.35, unpaid: 500 }
}

test "a case that's refused has no report" {
  expect rebuild(Case { ..sold, years: [] }) fails Problem.no_years
}

// Each levy saves a trillion dollars.
fn huge_case(levy_count: Size) -> Case {
  most: Dollars = 1_000_000_000_000
  huge = List.filled_by(levy_count, at => Levy { body: "b{at}", mills: 1000, paid: Tax(most) })
  Case {
    rules: house.rules,
    appeal: Appeal {
      year: 2021,
      claim_year: 2021,
      original_taxable_value: most,
      corrected_market_value: 0,
    },
    years: [TaxYear { year: 2021, market_value: most, levies: huge }],
  }
}

test "a total is exact until it's too large to hold, and then it's refused" {
  expect rebuild(huge_case(92_233)).total.refund == 92_233_000_000_000_000
  expect rebuild(huge_case(92_234)) fails TooLarge {}
}

test "years that each fit are refused if their total doesn't" {
  var case = huge_case(92_234 / 2)
  case.years.push(TaxYear { ..case.years[0], year: 2022 })
  expect rebuild(case) fails TooLarge {}
  expect "{TooLarge {}}" == "a total is too large to count in cents"
}
