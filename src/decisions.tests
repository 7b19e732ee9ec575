import ./amounts { Tax }
import ./benefits { Ending, Standing }
import ./house { won }
import ./reports

fn county(paid: Tax) -> List<Levy> { [Levy { body: "County", mills: 10, paid }] }

const rising = TaxYear { ..house.rising, levies: county(4120) }

fn shares_of(later: [TaxYear]) -> List<DecisionShare> {
  reports.rebuild(house.case(later, levies: county(4000))).decisions
}

test "with no later decision, the appeal's share is the whole report's" {
  report = reports.rebuild(house.case([rising], levies: county(4000)))
  expect report.decisions
    == [DecisionShare { year: 2021, saving: report.total, benefit: report.benefit }]
}

test "a later decision adds to the appeal's share, and takes nothing from it" {
  expect shares_of([won(rising, 200_000)])
    == shares_of([rising]) + [
      DecisionShare {
        year: 2022,
        saving: Saving { refund: 1090 },
        benefit: :continues(Standing { year: 2022, gap: 109_000 }),
      },
    ]
}

test "a decision that lowers nothing is listed, and is worth nothing" {
  expect shares_of([won(rising, 309_000)])[1]
    == DecisionShare { year: 2022, saving: Saving {}, benefit: :never_began }
}

test "a short payment counts against the earlier decisions first" {
  short = TaxYear { ..rising, levies: county(2500) }
  expect shares_of([won(short, 200_000)]).map(share => share.saving)
    == [Saving { unpaid: 1030, too_old: 1000 }, Saving { refund: 500, unpaid: 590 }]
}

test "a resetting sale ends the earlier shares, and a decision in its year starts afresh" {
  expect shares_of([won(TaxYear { ..rising, sale: :resetting }, 450_000)]).map(each => each.benefit)
    == [
      :ends(Ending { year: 2022, cause: :sale }),
      :continues(Standing { year: 2022, gap: 50_000 }),
    ]
}

test "a later decision's market value isn't the cause of an earlier share's end" {
  halved = TaxYear { ..rising, inflation_percent: -50.0001 }
  var case = house.case([won(halved, 199_999)], levies: county(4000))
  case.appeal.corrected_market_value = 399_999
  report = reports.rebuild(case)
  expect report.benefit == :ends(Ending { year: 2022, cause: :market_value })
  expect report.decisions[0].benefit == :ends(Ending { year: 2022, cause: :rounding })
}

test "the freeze is in the appeal's share, and a later decision adds to that" {
  var case = house.case([won(rising, 200_000)], levies: county(4000))
  case.appeal.freeze_years = 1
  expect reports.rebuild(case).decisions.map(share => (share.saving, share.benefit)) == [
    (Saving { refund: 1120, too_old: 1000 }, :continues(Standing { year: 2022, gap: 112_000 })),
    (Saving { refund: 1000 }, :continues(Standing { year: 2022, gap: 100_000 })),
  ]
}
