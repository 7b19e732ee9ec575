// The rules for "To check": when each kind is listed, and in what order. Some tests read the
// statement's lines, since those have the amounts too.
import ./amounts { Tax }
import ./cases { Appeal, Decision, Levy, Rules }
import ./house
import ./statements { lines_to_check }

fn school(paid: Tax) -> Levy { Levy { body: "School", mills: 10, paid } }
fn county(paid: Tax) -> Levy { Levy { body: "County", mills: 5, paid } }
fn fire(paid: Tax) -> Levy { Levy { body: "Fire", mills: 1, paid } }

// The house, if it's appealed in `year`. It has a year for each list of levies, at $470,000.
fn billed(year: Year, claim_year: Year, levies: [List<Levy>]) -> Case {
  years = List.filled_by(levies.size, at => TaxYear {
    year: year + at,
    market_value: 470_000,
    levies: levies[at],
  })

  Case { rules: house.rules, appeal: Appeal { ..house.appeal, year, claim_year }, years }
}

fn to_check(case: Case) -> List<Doubt> { reports.rebuild(case).to_check }

fn missing(year: Year, body: Str, later_years: Int) -> Doubt {
  :missing_body(MissingBody { year, body, later_years })
}

fn spanned(year: Year, refund_before: Usd) -> Doubt {
  :refund_spans_sale(SpannedSale { year, refund_before })
}

test "every kind in one case, where old years and years with no levies miss no body" {
  case = billed(2021, 2026, [
    [school(4000), county(2000)],
    [county(2060)],
    [county(2000)],
    [],
    [fire(450.20)],
  ])
  expect to_check(case) == [
    :payment_differs(Payment { year: 2023, body: "County" }),
    missing(2023, "School", later_years: 1),
    missing(2023, "Fire", later_years: 0),
    :no_levies(WholeYear { year: 2024 }),
    missing(2025, "County", later_years: 0),
    :year_not_given(WholeYear { year: 2026 }),
  ]
}

// ---- A refund that spans a sale ----

test "each resetting sale between two refunds is pointed out, first in its year" {
  var case = billed(2021, 2024, [[county(2000)], [county(2060)], [county(2350)], [county(2350)]])
  case.years[1].sale = :exempt
  case.years[2].sale = :resetting
  case.years[3].sale = :resetting
  expect to_check(case) == []

  case.years[3].decision = Decision {
    corrected_market_value: 400_000,
    corrected_taxable_value: 400_000,
  }

  expect to_check(case) == [spanned(2023, 1015), spanned(2024, 1015)]

  case.years[2].decision = Decision { corrected_market_value: 300_000 }
  case.years[2].levies = [county(2351)]
  expect to_check(case) == [
    spanned(2023, 1015),
    :payment_differs(Payment { year: 2023, body: "County" }),
    spanned(2024, 1865),
  ]
}

test "a saving that's too old or unpaid isn't a refund on its side of a sale" {
  var case = billed(2021, 2022, [[county(2000)], [county(2350)]])
  case.years[1].sale = :resetting
  case.years[1].decision = Decision { corrected_market_value: 400_000 }
  expect to_check(case) == [spanned(2022, 500)]

  match each(0..3) {
    0 => case.rules.refund_years = 0
    1 => case.years[0].levies = [county(0)]
    else => case.years[1].levies = [county(0)]
  }

  expect not to_check(case).any(doubt => doubt is :refund_spans_sale(_))
}

// ---- A set value that isn't used ----

test "a set value that isn't used comes first in its year, even one that's too old" {
  var case = billed(2021, 2026, [[county(1)], [county(1)]])
  case.years[1].decision = Decision {
    corrected_market_value: 470_000,
    corrected_taxable_value: 309_001,
  }

  expect to_check(case)[..3] == [
    :payment_differs(Payment { year: 2021, body: "County" }),
    :set_value_not_used(SetValue { year: 2022, set_value: 309_001 }),
    :payment_differs(Payment { year: 2022, body: "County" }),
  ]
}

test "a set value that's the year's own, or lower, isn't pointed out" {
  var case = billed(2021, 2022, [[county(2000)], [county(2060)]])
  case.years[1].decision = Decision {
    corrected_market_value: 470_000,
    corrected_taxable_value: each(309_000, 308_999),
  }

  expect to_check(case) == []
}

// ---- Payments ----

test "each payment that's a cent off is pointed out, even in a year that's too old or has no gap" {
  short = Levy { body: "City", mills: 10, paid: 3999.99 }
  var case = house.claimed_at_once([
    Levy { body: "School", mills: 10, paid: 4000.01 },
    Levy { body: "County", mills: 10, paid: 4000 },
    short,
  ])
  case.appeal.claim_year = 2025
  case.years.push(TaxYear { year: 2022, market_value: 400_000 })
  case.years.push(TaxYear { year: 2023, market_value: 400_000, sale: :resetting, levies: [short] })
  expect lines_to_check(case) == [
    "2021: School was paid $4,000.01, but its original tax works out to $4,000.00.",
    "2021: City was paid $3,999.99, but its original tax works out to $4,000.00.",
    "2022: the taxable value is lower, but no levies were given.",
    "2023: City was paid $3,999.99, but its original tax works out to $4,000.00.",
  ]
}

test "a payment of just the corrected tax is pointed out in its place, even if it's too old or zero" {
  var case = house.claimed_at_once([
    Levy { body: "City", mills: 10, paid: 2999.99 },
    Levy { body: "A\nB", mills: 10, paid: 3000 },
    Levy { body: "County", mills: 10, paid: 3000.01 },
    Levy { body: "School", mills: 10, exemption: 300_000, paid: 0 },
    Levy { body: "Fire", mills: 10, exemption: 400_000, paid: 0 },
  ])
  case.years.push(TaxYear { year: 2022, market_value: 400_000, sale: :resetting })
  case.appeal.claim_year = each(2021, 2025)
  expect lines_to_check(case) == [
    "2021: City was paid $2,999.99, but its original tax works out to $4,000.00.",
    "2021: A\u{fffd}B was paid $3,000.00, its corrected tax, so this saving may already have been given.",
    "2021: County was paid $3,000.01, but its original tax works out to $4,000.00.",
    "2021: School was paid $0.00, its corrected tax, so this saving may already have been given.",
  ]
}

// ---- Years with no levies, and years that aren't given ----

test "a year that could be refunded but has no levies is pointed out" {
  expect statements.statement(reports.rebuild(house.claimed_at_once([])))
    .ends_with("To check\n2021: the taxable value is lower, but no levies were given.\n")
}

test "a year with no levies is left out once it's too old" {
  var case = house.claimed_at_once([])
  case.years.push(TaxYear { year: 2022, market_value: 450_000, sale: :resetting })
  case.appeal.claim_year = 2024
  expect lines_to_check(case) == ["2021: the taxable value is lower, but no levies were given."]

  case.appeal.claim_year = 2025
  expect lines_to_check(case) is none
}

test "a year with no levies is left out if it has no gap" {
  var case = house.claimed_at_once([])
  case.years.push(TaxYear { year: 2022, market_value: 450_000, sale: :resetting })
  case.appeal.corrected_market_value = 399_999
  expect lines_to_check(case) == ["2021: the taxable value is lower, but no levies were given."]

  case.appeal.corrected_market_value = 400_000
  expect lines_to_check(case) is none
}

test "a case that stops before the claim's year doesn't pass for complete" {
  var case = house.claimed_at_once([Levy { body: "City", mills: 10, paid: 4000 }])
  case.appeal.claim_year = 2026
  expect lines_to_check(case) == [
    "2023: the benefit may have lasted, but this year wasn't given.",
    "2024: the benefit may have lasted, but this year wasn't given.",
    "2025: the benefit may have lasted, but this year wasn't given.",
    "2026: the benefit may have lasted, but this year wasn't given.",
  ]
}

test "a freeze asks for more years until its length or a later resetting sale ends it" {
  var case = house.claimed_at_once([Levy { body: "City", mills: 10, paid: 4000 }])
  case.years[0].sale = each(:resetting, :exempt)
  case.years.push(TaxYear { year: 2022, market_value: 300_000, sale: :exempt })
  case.appeal.claim_year = 2024
  case.appeal.freeze_years = 1
  expect lines_to_check(case) is none

  case.appeal.freeze_years = 2
  expect lines_to_check(case) == [
    "2023: the freeze may lower the value, but this year wasn't given.",
    "2024: the freeze may lower the value, but this year wasn't given.",
  ]

  case.years[1].sale = :resetting
  expect lines_to_check(case) is none
}

test "a gap that a later decision opens again is checked like any other" {
  var case = billed(2021, 2024, [[county(2000)], [], []])
  case.years[1].sale = :resetting
  expect to_check(case) == []

  case.years[2].decision = Decision { corrected_market_value: 400_000 }
  expect to_check(case)
    == [:no_levies(WholeYear { year: 2023 }), :year_not_given(WholeYear { year: 2024 })]
}

type Few = Int where 0 <= it <= 8

data Omissions {
  years_to_claim: Few,
  refund_years: Few,
  years_kept: Few,  // after the appeal's
  sold_after: Few?,
  without_levies: List<Few>,
}

test "To check names just the years whose refunds are lost to what a case leaves out" (
  drawn: Omissions,
) {
  // With a cap of 0, every payment is the original tax, and so isn't pointed out itself.
  var whole = house.claimed_at_once([Levy { body: "City", mills: 10, paid: 4000 }])
  whole.rules = Rules { cap_percent: 0, refund_years: drawn.refund_years }
  whole.appeal.claim_year = 2021 + drawn.years_to_claim
  for later in 1..=max(drawn.years_to_claim, drawn.years_kept) {
    whole.years.push(TaxYear { ..whole.years[0], year: 2021 + later })
  }

  var given = copy whole
  if drawn.sold_after is some(at) and at <= drawn.years_kept {
    whole.years[at].sale = :resetting
    given.years[at].sale = :resetting
  }

  given.years.truncate(1 + drawn.years_kept)
  for at, edit facts in given.years {
    if drawn.without_levies.has(at) { facts.levies.clear() }
  }

  found = refunded_years(given)
  lost = refunded_years(whole).filter(year => not found.has(year))
  expect (lines_to_check(given) else []).map(line => line.cut(':').0.to_int() else 0) == lost
}

fn refunded_years(case: Case) -> List<Int> {
  reports.rebuild(case).years.filter(each => each.total.refund > 0).map(each => Int(each.year))
}

// ---- Missing bodies ----

test "a body can be missing before its first levy, and again after it" {
  case = billed(2023, 2026, [
    [school(4000), county(2000)],
    [county(2000)],
    [fire(424.36)],
    [county(2185.45), school(4370.90)],
  ])
  expect to_check(case) == [
    missing(2023, "Fire", later_years: 2),
    :payment_differs(Payment { year: 2024, body: "County" }),
    missing(2024, "School", later_years: 1),
    missing(2025, "County", later_years: 0),
  ]
}

test "a levy of 0 mills counts as given, and a year with no gap misses no body" {
  var case = billed(2021, 2025, [
    [county(2000)],
    [county(2060), Levy { body: "School", mills: 0, paid: 0 }],
    [school(4700)],
  ])
  case.years[2].sale = :resetting
  expect to_check(case) == []

  _ = case.years[1].levies.pop()
  expect to_check(case) == [missing(2022, "School", later_years: 0)]
}

test "additions that equal the market value end the gap, and earlier years still miss a body" {
  var case =
    billed(2024, 2026, [[county(2000), school(4000)], [county(2060)], [county(2350), school(4700)]])
  case.years[2].additions = 470_000
  expect reports.rebuild(case).total.refund == 2015
  expect to_check(case) == [missing(2025, "School", later_years: 0)]
}

test "a year after the claim's can miss a body" {
  expect to_check(billed(2021, 2021, [[county(2000), fire(400)], [county(2060)]]))
    == [missing(2022, "Fire", later_years: 0)]
}

type BodyNumber = Int where 0 <= it <= 3

data Forgotten {
  refund_years: Few,
  sold_after: Few?,
  given: [List<BodyNumber>; 6],  // the bodies whose levies were entered in each year, in order
}

test "To check accounts for each refund that's lost to a levy that's left out" (drawn: Forgotten) {
  // With a cap of 0, every payment is the original tax, and so isn't pointed out itself.
  var given = house.claimed_at_once([]), bodies = List<BodyNumber>()
  given.rules = Rules { cap_percent: 0, refund_years: drawn.refund_years }
  given.appeal.claim_year = 2026
  given.years.clear()
  for at, numbers in drawn.given {
    var facts = TaxYear { year: 2021 + at, market_value: 400_000 }
    if drawn.sold_after == at { facts.sale = :resetting }
    for number in numbers {
      facts.levies.push_unique(numbered_levy(number))
      bodies.push_unique(number)
    }

    given.years.push(facts)
  }

  // A year with no levies at all has a line of its own, which the test above covers.
  var whole = copy given
  for edit facts in whole.years {
    if not facts.levies.is_empty() { facts.levies = bodies.map(number => numbered_levy(number)) }
  }

  var expected = List<Text>()
  for body in bodies.map(number => numbered_levy(number).body) {
    found = years_refunded_by(body, given)
    lost = years_refunded_by(body, whole).filter(year => not found.has(year))
    first = lost.first() else continue
    ending = match lost.size {
      1 => ""
      2 => ", nor in 1 later year"
      else => ", nor in {lost.size - 1} later years"
    }

    expected.push("{first}: no levy was given for {body}{ending}.")
  }

  expect (lines_to_check(given) else []).filter(line => not line.ends_with("no levies were given."))
    == expected.sorted_by(line => line.cut(':').0)
}

fn numbered_levy(number: BodyNumber) -> Levy {
  Levy { body: "Body {number}", mills: 10, paid: 4000 }
}

fn years_refunded_by(body: Str, case: Case) -> List<Int> {
  reports.rebuild(case).years
    .filter(each => each.bills.any(bill => bill.body == body and bill.saving.refund > 0))
    .map(each => Int(each.year))
}
