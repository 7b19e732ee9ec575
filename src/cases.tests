import unicode
import ./house

// The cap has held the roll below the market value, so a test can pass one without the other.
const appeal = Appeal { ..house.appeal, claim_year: 2026, original_taxable_value: 350_000 }

// The house, with just these years, and the same market value in each.
fn in_years(years: [Year]) -> Case {
  Case { ..house.case([], appeal), years: years.map(year => TaxYear { ..house.first_year, year }) }
}

fn check_with(won: Appeal) { house.case([], won).check() }

test "the years run on from the appeal's, with none missing or repeated" {
  in_years([2021, 2022, 2023]).check()
  expect in_years([]).check() fails :no_years
  expect in_years([2020, 2021]).check() fails :unexpected_year(2021, 2020)
  expect in_years([2022, 2021]).check() fails :unexpected_year(2021, 2022)
  expect in_years([2021, 2023]).check() fails :unexpected_year(2022, 2023)
  expect in_years([2021, 2021]).check() fails :unexpected_year(2022, 2021)
}

test "an appeal can't raise a value" {
  check_with(Appeal { ..appeal, corrected_market_value: 400_000 })
  expect check_with(Appeal { ..appeal, corrected_market_value: 400_001 }) fails :appeal_raises_value

  raised = Appeal { ..appeal, corrected_market_value: 390_000, corrected_taxable_value: 350_001 }
  expect check_with(raised) fails :appeal_raises_value
}

test "a taxable value above its market value is refused" {
  expect check_with(Appeal {
    ..appeal,
    original_taxable_value: 400_001,
  }) fails :taxable_above_market

  expect check_with(Appeal {
    ..appeal,
    corrected_taxable_value: 300_001,
  }) fails :corrected_taxable_above_market
}

test "additions may equal the market value that's given, but not pass it, in any year" {
  var case = in_years([2021, 2022, 2023, 2024])
  case.years[2].sale = :resetting

  // In 2021, this is above the corrected market value.
  at = each(0..4)
  case.years[at].additions = 400_000
  case.check()

  case.years[at].additions = 400_001
  expect case.check() fails :additions_above_market(2021 + at)
}

test "a reset in the appeal's year has to show on the roll" {
  var case = in_years([2021])
  case.years[0].sale = :resetting
  expect case.check() fails :reset_below_market

  case.appeal.original_taxable_value = 400_000
  case.check()
}

test "a taxing body is listed once in a year" {
  var case = in_years([2021, 2022])
  for edit facts in case.years {
    facts.levies = ["City", "School"].map(body => Levy { body, mills: 1, paid: 0 })
  }

  case.check()
  case.years[1].levies.push(Levy { body: "City", mills: 2, paid: 0 })
  expect case.check() fails :repeated_body(2022, "City")
}

test "a taxing body's name is spelled one way, in every year" {
  var case = in_years([2021, 2022, 2023])
  case.years[0].levies = ["Cañon", "Canon"].map(body => Levy { body, mills: 1, paid: 0 })
  case.years[2].levies = case.years[0].levies
  case.check()

  at = each(0..3)
  body: BodyName = each("cañon", "Can\u{303}on", "Cañon\u{a0}", "Ca\u{200e}ñon")
  case.years[at].levies.push(Levy { body, mills: 1, paid: 0 })
  expect case.check() fails :respelled_body(2021 + at, body, "Cañon")
}

test "a name that's only punctuation isn't blank, and is like any other such name" {
  var case = in_years([2021])
  case.years[0].levies.push(Levy { body: "?", mills: 1, paid: 0 })
  case.check()

  case.years[0].levies.push(Levy { body: "- -", mills: 1, paid: 0 })
  expect case.check() fails :respelled_body(2021, "- -", "?")
}

test "no taxing body is named Total, however it's spelled and whatever it charges" {
  var case = in_years([2021, 2022, 2023])
  case.years[0].levies =
    ["Totals", "Total Fire", "Total 1"].map(body => Levy { body, mills: 1, paid: 0 })
  case.check()

  at = each(0..3)
  body: BodyName =
    each("Total", "TOTAL ", "\ttotal\u{a0}", "To\u{ad}tal", "\u{200e}Total", "To tal", "Total:")
  case.years[at].levies.push(Levy { body, mills: each(0, 15), paid: 0 })
  expect case.check() fails :total_as_body(2021 + at, body)
}

// A name is blank just if the rule for alike names would take it for no name at all, and it isn't
// punctuation, which that rule leaves out although it can be seen.
fn expect_refused_if_blank(character: Char) {
  name = "{character}"
  is_punctuation = unicode.category(character).label.starts_with("P")
  expect (BodyName.of(name) is none)
    == (names.key_of(name) == names.key_of("") and not is_punctuation)
}

test "each character is a name by itself, unless it's spacing or invisible" {
  for code in 0..=0x10ffff {
    if Char.of(u32(code)) is some(character) { expect_refused_if_blank(character) }
  }
}

table Piece      | typed: Str {
  space          | " "
  no_break_space | "\u{a0}"
  direction_mark | "\u{200e}"
  soft_hyphen    | "\u{ad}"
  tag            | "\u{e0041}"
  letter         | "市"
}

test "a run of characters is a name just if one of them can be seen" (pieces: List<Piece>) {
  expect (BodyName.of(pieces.map(piece => piece.typed).join("")) is not none) == pieces.has(:letter)
}

test "a refund isn't claimed before the year that it's for" {
  check_with(Appeal { ..appeal, claim_year: 2021 })
  expect check_with(Appeal { ..appeal, claim_year: 2020 }) fails :claim_before_appeal
}

test "a claim in 2026 reaches back three years, and covers the years since" {
  case = in_years([2021])
  expect not case.is_refundable(2022)
  expect case.is_refundable(each(2023, 2026, 2027))
}

test "a decision is only in a later year, which may be after the claim's" {
  var case = in_years([2021, 2022])
  case.appeal.claim_year = 2021
  case.years[1].decision = Decision { corrected_market_value: 300_000 }
  case.check()

  case.years[0].decision = case.years[1].decision
  expect case.check() fails :decision_in_appeal_year(2021)
}

fn check_later(decision: Decision) {
  var case = in_years([2021, 2022, 2023])
  case.years[2].decision = decision
  case.check()
}

test "a decision's values may equal their market values, but not pass them" {
  check_later(Decision { corrected_market_value: 400_000, corrected_taxable_value: 400_000 })
  expect check_later(Decision { corrected_market_value: 400_001 }) fails :decision_raises_value(
    2023
  )

  too_high = Decision { corrected_market_value: 320_000, corrected_taxable_value: 320_001 }
  expect check_later(too_high) fails :decision_taxable_above_market(2023)
}

test "additions may be above a later decision's market value" {
  var case = in_years([2021, 2022])
  case.years[1].additions = 400_000
  case.years[1].decision = Decision { corrected_market_value: 0 }
  case.check()
}

test "a case may have 100 later decisions, and the 101st is named" {
  var case = in_years(List.filled_by(300, at => Year(2021 + at)))
  decision = Decision { corrected_market_value: 400_000 }
  for count in 1..=100 { case.years[2 * count].decision = decision }
  case.check()

  case.years[250].decision = decision
  case.years[260].decision = decision
  expect case.check() fails :too_many_decisions(2271)
}
