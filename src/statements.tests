// main.tests compares a whole statement. These cover the lines that its example doesn't have.
import ./benefits { Ending, Standing }
import ./cases { Appeal, Case, Levy, Rules, TaxYear }

fn statement_with(levies: [Levy]) -> Text {
  statement(reports.rebuild(Case {
    rules: Rules { cap_percent: 3, refund_years: 3 },
    appeal: Appeal {
      year: 2021,
      claim_year: 2021,
      original_taxable_value: 400_000,
      corrected_market_value: 300_000,
    },
    years: [TaxYear { year: 2021, market_value: 400_000, levies }],
  }))
}

test "a plain case has a short summary, and nothing to check" {
  text = statement_with([Levy { body: "City", mills: 10, paid: 4000 }])
  expect text.starts_with("The refund is $1,000.00.\nThe benefit hasn't run out")
  expect not text.contains("To check")
}

test "each way that a benefit can stand has its sentence" {
  expect benefit_sentence(:never_began) == "The appeal doesn't lower the taxable value in any year."
  expect benefit_sentence(:continues(Standing { year: 2026, gap: 1500 }))
    == "The benefit hasn't run out: in 2026 the taxable value is still $1,500 lower."
  expect benefit_sentence(:ends(Ending { year: 2024, cause: :market_value }))
    == "The benefit runs out in 2024, when the corrected value reaches the market value."
  expect benefit_sentence(:ends(Ending { year: 2024, cause: :rounding }))
    == "The benefit runs out in 2024, when falling prices round the last of it away."
}

test "a year that could be refunded but has no levies is pointed out" {
  expect statement_with([])
    .ends_with("To check\n2021: the taxable value is lower, but no levies were given.\n")
}

test "an overpayment is pointed out, and a name can't add a line of its own" {
  expect statement_with([Levy { body: "A\nB", mills: 10, paid: 4100 }]).ends_with(
    "To check\n2021: A\u{fffd}B was paid $4,100.00, but its original tax works out to $4,000.00.\n"
  )
}
