// How the statement words and lays out a report. golden.tests compares whole statements, and
// doubts.tests has the rules for what's listed under "To check".
import ./benefits { Ending, Standing }
import ./cases { Case, Levy, TaxYear }
import ./house

fn statement_of(case: Case) -> Text { statement(reports.rebuild(case)) }

fn statement_with(levies: [Levy]) -> Text { statement_of(house.claimed_at_once(levies)) }

// The lines under "To check", or none if the statement has no such heading.
pub fn lines_to_check(case: Case) -> List<Text>? {
  text = statement_of(case)
  section = try text.cut_text("\nTo check\n").1
  section.lines().map(line => "{line}")
}

test "a plain case has a short summary, and nothing to check" {
  text = statement_with([Levy { body: "City", mills: 10, paid: 4000 }])
  expect text.starts_with("The refund is $1,000.00.\nThe benefit hasn't run out")
  expect not text.contains("To check")
}

test "the summary has a line for a cent that's unpaid or too old, and none for the other" {
  var case = house.claimed_at_once([Levy { body: "City", mills: 0.0001, paid: 0 }])
  expect summary(reports.rebuild(case)).starts_with(
    "The refund is $0.00.\nAnother $0.01 comes off tax that hasn't been paid.\nThe benefit"
  )

  case.appeal.claim_year = 2025
  expect summary(reports.rebuild(case))
    .starts_with("The refund is $0.00.\nAnother $0.01 is too old for a refund.\nThe benefit")
}

test "each way that a benefit can stand has its sentence" {
  expect benefit_sentence(:never_began) == "The appeal doesn't lower the taxable value in any year."
  expect benefit_sentence(:continues(Standing { year: 2026, gap: 1500 }))
    == "The benefit hasn't run out: in 2026 the taxable value is still $1,500 lower."
  expect benefit_sentence(:ends(Ending { year: 2024, cause: :market_value }))
    == "The benefit runs out in 2024, when the corrected value reaches the market value."
  expect benefit_sentence(:ends(Ending { year: 2024, cause: :rounding }))
    == "The benefit runs out in 2024, when falling prices round the last of it away."
}

test "an overpayment is pointed out, and a name can't add a line of its own" {
  expect statement_with([Levy { body: "A\nB", mills: 10, paid: 4100 }]).ends_with(
    "To check\n2021: A\u{fffd}B was paid $4,100.00, but its original tax works out to $4,000.00.\n"
  )
}

test "a missing body's name can't add a line of its own" {
  var case = house.claimed_at_once([Levy { body: "A\nB", mills: 10, paid: 4000 }])
  city = Levy { body: "City", mills: 10, paid: 4120 }
  case.years.push(TaxYear { year: 2022, market_value: 450_000, levies: [city] })
  expect lines_to_check(case)
    == ["2021: no levy was given for City.", "2022: no levy was given for A\u{fffd}B."]
}

test "a case that stops in a freeze with a gap open says that the benefit may have lasted" {
  var case = house.claimed_at_once([Levy { body: "City", mills: 10, paid: 4000 }])
  case.appeal.claim_year = 2022
  case.appeal.freeze_years = 1
  expect lines_to_check(case) == ["2022: the benefit may have lasted, but this year wasn't given."]
}

test "a name of over 80 characters runs on to another row" {
  start = "é".repeat(80)
  text = statement_with([Levy { body: "{start}end", mills: 10, paid: 4000 }])
  expect text.contains(
    "\n2021  {start}      4,000.00       3,000.00  4,000.00  1,000.00    0.00     0.00\n      end\n"
  )
  expect text.contains("\n{start}  1,000.00    0.00     0.00\nend\nTotal ")
}

type NameSize = Int where 0 <= it <= 5000

test "a statement grows in step with its case, and has all of each name" (
  name_sizes: List<NameSize>,
  later_years: u8,
) {
  var case = house.claimed_at_once(List.filled_by(name_sizes.size, at => Levy {
    body: "{at}{"Z".repeat(name_sizes[at])}",
    mills: 10,
    paid: 4000,
  }))

  for later in 1..=Int(later_years) {
    case.years.push(TaxYear { year: 2021 + later, market_value: 400_000 })
  }

  // Each name is in two tables, and each year or levy takes a few lines of bounded width.
  text = statement_of(case)
  expect text.count("Z") == 2 * name_sizes.sum()
  expect text.size <= 1000 + 3 * name_sizes.sum() + 400 * (case.years.size + name_sizes.size)
}
