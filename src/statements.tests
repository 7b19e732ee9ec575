// main.tests compares a whole statement. These cover the lines that its example doesn't have.
import ./benefits { Ending, Standing }
import ./cases { Case, Levy, Rules, TaxYear }
import ./house

fn statement_of(case: Case) -> Text { statement(reports.rebuild(case)) }

fn statement_with(levies: [Levy]) -> Text { statement_of(house.claimed_at_once(levies)) }

// The lines under "To check", or none if the statement has no such heading.
fn lines_to_check(case: Case) -> List<Text>? {
  text = statement_of(case)
  section = try text.cut_text("\nTo check\n").1
  section.lines().map(line => "{line}")
}

test "a plain case has a short summary, and nothing to check" {
  text = statement_with([Levy { body: "City", mills: 10, paid: 4000 }])
  expect text.starts_with("The refund is $1,000.00.\nThe benefit hasn't run out")
  expect not text.contains("To check")
}

test "the summary has a line for a cent that's unpaid or too old, and none for the other" {
  var case = house.claimed_at_once([Levy { body: "City", mills: 0.0001, paid: 0 }])
  expect summary(reports.rebuild(case)).starts_with(
    "The refund is $0.00.\nAnother $0.01 comes off tax that hasn't been paid.\nThe benefit"
  )

  case.appeal.claim_year = 2025
  expect summary(reports.rebuild(case))
    .starts_with("The refund is $0.00.\nAnother $0.01 is too old for a refund.\nThe benefit")
}

test "each way that a benefit can stand has its sentence" {
  expect benefit_sentence(:never_began) == "The appeal doesn't lower the taxable value in any year."
  expect benefit_sentence(:continues(Standing { year: 2026, gap: 1500 }))
    == "The benefit hasn't run out: in 2026 the taxable value is still $1,500 lower."
  expect benefit_sentence(:ends(Ending { year: 2024, cause: :market_value }))
    == "The benefit runs out in 2024, when the corrected value reaches the market value."
  expect benefit_sentence(:ends(Ending { year: 2024, cause: :rounding }))
    == "The benefit runs out in 2024, when falling prices round the last of it away."
}

test "a year that could be refunded but has no levies is pointed out" {
  expect statement_with([])
    .ends_with("To check\n2021: the taxable value is lower, but no levies were given.\n")
}

test "a year with no levies is left out once it's too old" {
  var case = house.claimed_at_once([])
  case.years.push(TaxYear { year: 2022, market_value: 450_000, sale: :resetting })
  case.appeal.claim_year = 2024
  expect lines_to_check(case) == ["2021: the taxable value is lower, but no levies were given."]

  case.appeal.claim_year = 2025
  expect lines_to_check(case) is none
}

test "a year with no levies is left out if it has no gap" {
  var case = house.claimed_at_once([])
  case.years.push(TaxYear { year: 2022, market_value: 450_000, sale: :resetting })
  case.appeal.corrected_market_value = 399_999
  expect lines_to_check(case) == ["2021: the taxable value is lower, but no levies were given."]

  case.appeal.corrected_market_value = 400_000
  expect lines_to_check(case) is none
}

test "each payment that's a cent off is pointed out, even in a year that's too old or has no gap" {
  short = Levy { body: "City", mills: 10, paid: 3999.99 }
  var case = house.claimed_at_once([
    Levy { body: "School", mills: 10, paid: 4000.01 },
    Levy { body: "County", mills: 10, paid: 4000 },
    short,
  ])
  case.appeal.claim_year = 2025
  case.years.push(TaxYear { year: 2022, market_value: 400_000 })
  case.years.push(TaxYear { year: 2023, market_value: 400_000, sale: :resetting, levies: [short] })
  expect lines_to_check(case) == [
    "2021: School was paid $4,000.01, but its original tax works out to $4,000.00.",
    "2021: City was paid $3,999.99, but its original tax works out to $4,000.00.",
    "2022: the taxable value is lower, but no levies were given.",
    "2023: City was paid $3,999.99, but its original tax works out to $4,000.00.",
  ]
}

test "an overpayment is pointed out, and a name can't add a line of its own" {
  expect statement_with([Levy { body: "A\nB", mills: 10, paid: 4100 }]).ends_with(
    "To check\n2021: A\u{fffd}B was paid $4,100.00, but its original tax works out to $4,000.00.\n"
  )
}

test "a payment of just the corrected tax is pointed out in its place, even if it's too old or zero" {
  var case = house.claimed_at_once([
    Levy { body: "City", mills: 10, paid: 2999.99 },
    Levy { body: "A\nB", mills: 10, paid: 3000 },
    Levy { body: "County", mills: 10, paid: 3000.01 },
    Levy { body: "School", mills: 10, exemption: 300_000, paid: 0 },
    Levy { body: "Fire", mills: 10, exemption: 400_000, paid: 0 },
  ])
  case.years.push(TaxYear { year: 2022, market_value: 400_000, sale: :resetting })
  case.appeal.claim_year = each(2021, 2025)
  expect lines_to_check(case) == [
    "2021: City was paid $2,999.99, but its original tax works out to $4,000.00.",
    "2021: A\u{fffd}B was paid $3,000.00, its corrected tax, so this saving may already have been given.",
    "2021: County was paid $3,000.01, but its original tax works out to $4,000.00.",
    "2021: School was paid $0.00, its corrected tax, so this saving may already have been given.",
  ]
}

test "a missing body's name can't add a line of its own" {
  var case = house.claimed_at_once([Levy { body: "A\nB", mills: 10, paid: 4000 }])
  city = Levy { body: "City", mills: 10, paid: 4120 }
  case.years.push(TaxYear { year: 2022, market_value: 450_000, levies: [city] })
  expect lines_to_check(case)
    == ["2021: no levy was given for City.", "2022: no levy was given for A\u{fffd}B."]
}

test "a case that stops before the claim's year doesn't pass for complete" {
  var case = house.claimed_at_once([Levy { body: "City", mills: 10, paid: 4000 }])
  case.appeal.claim_year = 2026
  expect lines_to_check(case) == [
    "2023: the benefit may have lasted, but this year wasn't given.",
    "2024: the benefit may have lasted, but this year wasn't given.",
    "2025: the benefit may have lasted, but this year wasn't given.",
    "2026: the benefit may have lasted, but this year wasn't given.",
  ]
}

test "a freeze asks for more years until its length or a later resetting sale ends it" {
  var case = house.claimed_at_once([Levy { body: "City", mills: 10, paid: 4000 }])
  case.years[0].sale = each(:resetting, :exempt)
  case.years.push(TaxYear { year: 2022, market_value: 300_000, sale: :exempt })
  case.appeal.claim_year = 2024
  case.appeal.freeze_years = 1
  expect lines_to_check(case) is none

  case.appeal.freeze_years = 2
  expect lines_to_check(case) == [
    "2023: the freeze may lower the value, but this year wasn't given.",
    "2024: the freeze may lower the value, but this year wasn't given.",
  ]

  case.years[1].sale = :resetting
  expect lines_to_check(case) is none
}

test "a case that stops in a freeze with a gap open says that the benefit may have lasted" {
  var case = house.claimed_at_once([Levy { body: "City", mills: 10, paid: 4000 }])
  case.appeal.claim_year = 2022
  case.appeal.freeze_years = 1
  expect lines_to_check(case) == ["2022: the benefit may have lasted, but this year wasn't given."]
}

type Few = Int where 0 <= it <= 8

data Omissions {
  years_to_claim: Few,
  refund_years: Few,
  years_kept: Few,  // after the appeal's
  sold_after: Few?,
  without_levies: List<Few>,
}

test "To check names just the years whose refunds are lost to what a case leaves out" (
  drawn: Omissions,
) {
  // With a cap of 0, every bill is paid as rebuilt, and so isn't pointed out itself.
  var whole = house.claimed_at_once([Levy { body: "City", mills: 10, paid: 4000 }])
  whole.rules = Rules { cap_percent: 0, refund_years: drawn.refund_years }
  whole.appeal.claim_year = 2021 + drawn.years_to_claim
  for later in 1..=max(drawn.years_to_claim, drawn.years_kept) {
    whole.years.push(TaxYear { ..whole.years[0], year: 2021 + later })
  }

  var given = copy whole
  if drawn.sold_after is some(at) and at <= drawn.years_kept {
    whole.years[at].sale = :resetting
    given.years[at].sale = :resetting
  }

  given.years.truncate(1 + drawn.years_kept)
  for at, edit facts in given.years {
    if drawn.without_levies.has(at) { facts.levies.clear() }
  }

  found = refunded_years(given)
  lost = refunded_years(whole).filter(year => not found.has(year))
  expect (lines_to_check(given) else []).map(line => line.cut(':').0.to_int() else 0) == lost
}

fn refunded_years(case: Case) -> List<Int> {
  reports.rebuild(case).years.filter(each => each.total.refund > 0).map(each => Int(each.year))
}

type BodyNumber = Int where 0 <= it <= 3

data Forgotten {
  refund_years: Few,
  sold_after: Few?,
  given: [List<BodyNumber>; 6],  // the bodies whose levies were entered in each year, in order
}

test "To check accounts for each refund that's lost to a levy that's left out" (drawn: Forgotten) {
  // With a cap of 0, every bill is paid as rebuilt, and so isn't pointed out itself.
  var given = house.claimed_at_once([]), bodies = List<BodyNumber>()
  given.rules = Rules { cap_percent: 0, refund_years: drawn.refund_years }
  given.appeal.claim_year = 2026
  given.years.clear()
  for at, numbers in drawn.given {
    var facts = TaxYear { year: 2021 + at, market_value: 400_000 }
    if drawn.sold_after == at { facts.sale = :resetting }
    for number in numbers {
      facts.levies.push_unique(numbered_levy(number))
      bodies.push_unique(number)
    }

    given.years.push(facts)
  }

  // A year with no levies at all has a line of its own, which the test above covers.
  var whole = copy given
  for edit facts in whole.years {
    if not facts.levies.is_empty() { facts.levies = bodies.map(number => numbered_levy(number)) }
  }

  var expected = List<Text>()
  for body in bodies.map(number => numbered_levy(number).body) {
    found = years_refunded_by(body, given)
    lost = years_refunded_by(body, whole).filter(year => not found.has(year))
    first = lost.first() else continue
    ending = match lost.size {
      1 => ""
      2 => ", nor in 1 later year"
      else => ", nor in {lost.size - 1} later years"
    }

    expected.push("{first}: no levy was given for {body}{ending}.")
  }

  expect (lines_to_check(given) else []).filter(line => not line.ends_with("no levies were given."))
    == expected.sorted_by(line => line.cut(':').0)
}

fn numbered_levy(number: BodyNumber) -> Levy {
  Levy { body: "Body {number}", mills: 10, paid: 4000 }
}

fn years_refunded_by(body: Str, case: Case) -> List<Int> {
  reports.rebuild(case).years
    .filter(each => each.bills.any(bill => bill.body == body and bill.saving.refund > 0))
    .map(each => Int(each.year))
}

test "a name of over 80 characters runs on to another row" {
  start = "é".repeat(80)
  text = statement_with([Levy { body: "{start}end", mills: 10, paid: 4000 }])
  expect text.contains(
    "\n2021  {start}      4,000.00       3,000.00  4,000.00  1,000.00    0.00     0.00\n      end\n"
  )
  expect text.contains("\n{start}  1,000.00    0.00     0.00\nend\nTotal ")
}

type NameSize = Int where 0 <= it <= 5000

test "a statement grows in step with its case, and has all of each name" (
  name_sizes: List<NameSize>,
  later_years: u8,
) {
  var case = house.claimed_at_once(List.filled_by(name_sizes.size, at => Levy {
    body: "{at}{"Z".repeat(name_sizes[at])}",
    mills: 10,
    paid: 4000,
  }))

  for later in 1..=Int(later_years) {
    case.years.push(TaxYear { year: 2021 + later, market_value: 400_000 })
  }

  // Each name is in two tables, and each year or levy takes a few lines of bounded width.
  text = statement_of(case)
  expect text.count("Z") == 2 * name_sizes.sum()
  expect text.size <= 1000 + 3 * name_sizes.sum() + 400 * (case.years.size + name_sizes.size)
}
