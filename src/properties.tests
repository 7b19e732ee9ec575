// What has to hold of any drawn case: that its report matches the model, and how it compares with
// the report of a case that's changed.
import json
import ./amounts { Usd }
import ./benefits { Benefit }
import ./bills
import ./cases { Case }
import ./drawing {
  Body, Drawn, Property, Tiny, drawn_case, with_every_gap_refunded, without_decisions,
}
import ./model {
  Cents, added, model_benefit, model_cents, model_corrected, model_corrected_values, model_market,
  model_original, model_savings, model_to_check, model_totals,
}
import ./reports
import ./statements
import ./values

// ---- Against the model ----

fn cents(saving: bills.Saving) -> Cents {
  (saving.refund.units, saving.unpaid.units, saving.too_old.units)
}

fn expect_model_report(case: Case) {
  report = reports.rebuild(case)
  expect report.years.size == case.years.size

  var lines = List<(Text, Cents)>(), history = List<(Int, Int)>()
  for at, facts in case.years {
    original = model_original(case, at)
    corrected = model_corrected(case, at)
    rebuilt = report.years[at]
    expect rebuilt.taxable_value == values.Values { original, corrected }
    expect rebuilt.market_value == model_market(case, at)

    savings = model_savings(case, at, corrected)
    expect rebuilt.bills.map(bill => cents(bill.saving)) == savings
    expect cents(rebuilt.total) == added(savings)
    for position, levy in facts.levies { lines.push((levy.body, savings[position])) }
    history.push((original, corrected))
  }

  expect report.benefit == model_benefit(case, history)
  expect cents(report.total) == added(lines.map(line => line.1))
  by_body = lines.group_by(line => line.0)
  expect report.bodies.keys() == by_body.keys()
  for body, total in report.bodies {
    expect cents(total) == added(by_body[body].map(line => line.1))
  }
}

test "a report matches the model" (drawn: Drawn) {
  for property in Property.all { expect_model_report(drawn_case(drawn, property)) }
}

fn expect_model_shares(case: Case) {
  count = case.years.size
  var expected = List<(Int, Cents, Benefit)>()
  var before = List.filled_by(count, at => model_original(case, at))
  for position, facts in case.years {
    if facts.year != case.appeal.year and facts.decision is none { continue }
    so_far = without_decisions(case, position + 1)
    after = model_corrected_values(so_far)
    (more, less) = (added(model_totals(case, after)), added(model_totals(case, before)))
    benefit = model_benefit(so_far, List.filled_by(count, at => (before[at], after[at])))
    expected.push((facts.year, (more.0 - less.0, more.1 - less.1, more.2 - less.2), benefit))
    before = after
  }

  report = reports.rebuild(case)
  expect report.decisions.map(share => (Int(share.year), cents(share.saving), share.benefit))
    == expected

  parts = report.decisions.map(share => cents(share.saving))
  expect added(parts) == cents(report.total)
  expect parts.all(part => part.0 >= 0 and part.1 >= 0 and part.2 >= 0)
}

test "each decision's share matches the model, and they add up" (drawn: Drawn) {
  for property in Property.all { expect_model_shares(drawn_case(drawn, property)) }
}

fn expect_model_to_check(case: Case) {
  expected = model_to_check(case)
  report = reports.rebuild(case)
  lines = statements.statement(report).cut_text("\nTo check\n").1 else ""
  expect lines == expected.map(each => each.line).join("")

  written = json.encode(report)
  expect written.cut_text(`,"to_check":`).1 == "[{expected.map(each => each.entry).join(",")}]\}"
  expect json.decode_strict<reports.Report>(written) == report
}

test "the statement, the JSON and the library point out just what the model does" (drawn: Drawn) {
  for property in Property.all {
    case = drawn_case(drawn, property)
    expect_model_to_check(case)
    expect_model_to_check(with_every_gap_refunded(case))
  }
}

// Each of these bodies has reissued all of its bills, and been paid in full.
fn with_bills_reissued(take case: Case, bodies: [Body]) -> Case {
  corrected = model_corrected_values(case)
  for at, edit facts in case.years {
    for edit levy in facts.levies {
      if bodies.any(body => body.name == levy.body) {
        levy.paid = Usd.units(model_cents(corrected[at], levy))
      }
    }
  }

  case
}

test "each saving that a reissued bill has given is pointed out as that, and not as a mismatch" (
  drawn: Drawn,
  reissuing: List<Body>,
) {
  for property in Property.all {
    case = with_bills_reissued(drawn_case(drawn, property), reissuing)
    expect_model_to_check(case)

    report = reports.rebuild(case)
    lowered =
      report.years.flat_map(each => each.bills.filter(bill => bill.saving != bills.Saving {}))
    lines = statements.statement(report).lines().map(line => "{line}")
    for body in reissuing {
      given = lowered.count(bill => bill.body == body.name)
      payments = lines.filter(line => line.contains(": {body.name} was paid"))
      expect payments.size == given
      expect payments.all(line => line.ends_with("may already have been given."))
    }
  }
}

// ---- Against a changed case ----

test "winning later years changes no earlier year, and no earlier share" (drawn: Drawn) {
  for property in Property.all {
    case = drawn_case(drawn, property)
    report = reports.rebuild(case)
    for first in 1..case.years.size {
      earlier = reports.rebuild(without_decisions(case, first))
      expect report.years[..first] == earlier.years[..first]
      expect report.decisions[..earlier.decisions.size] == earlier.decisions
    }
  }
}

test "a longer freeze lowers no refund, and keeps the original values and the first year" (
  drawn: Drawn,
  more_years: Tiny,
) {
  for property in Property.all {
    var case = drawn_case(drawn, property)
    shorter = reports.rebuild(case)
    case.appeal.freeze_years += more_years
    longer = reports.rebuild(case)
    expect longer.years[0] == shorter.years[0]
    for at, rebuilt in longer.years {
      expect rebuilt.taxable_value.original == shorter.years[at].taxable_value.original
      expect rebuilt.total.refund >= shorter.years[at].total.refund
    }
  }
}

fn expect_lost_years_asked_for(case: Case) {
  years = case.years.filter(facts => facts.year <= case.appeal.claim_year)
  for kept in 1..years.size {
    whole = reports.rebuild(without_decisions(Case { ..case, years }, kept))
    stopped = reports.rebuild(Case { ..case, years: years[..kept] })
    asked_for =
      stopped.to_check.filter(doubt => doubt is :year_not_given(_)).map(doubt => doubt.year())
    added = whole.years.filter(rebuilt => asked_for.has(rebuilt.year))
    expect stopped.total.refund.units + added.sum(rebuilt => rebuilt.total.refund.units)
      == whole.total.refund.units
  }
}

test "wherever a case stops, it asks for each year up to the claim's that has a refund" (
  drawn: Drawn,
) {
  // An appeal that lowers nothing in its own year is seldom drawn.
  for tried in [drawn, Drawn { ..drawn, overvalued_by: 0, lowered_by_decision: none }] {
    for property in Property.all {
      expect_lost_years_asked_for(with_every_gap_refunded(drawn_case(tried, property)))
    }
  }
}

// The seller's refund is that of the case as it stood before the sale.
fn expect_sellers_refunds_pointed_out(case: Case) {
  report = reports.rebuild(case)
  var expected = List<Text>()
  for at in 1..case.years.size {
    if case.years[at].sale != :resetting { continue }
    sellers = reports.rebuild(Case { ..case, years: case.years[..at] }).total.refund
    if 0 < sellers < report.total.refund {
      expected.push("{case.years[at].year}: ${sellers.text().with_commas()}")
    }
  }

  text = statements.statement(report)
  lines = text.lines().filter(line => line.ends_with("may be another owner's."))
  expect lines.map(line => "{line.cut_text(" of the refund").0}") == expected
}

test "wherever the refund may be more than one owner's, the statement gives the sellers' part" (
  drawn: Drawn,
) {
  for property in Property.all {
    case = drawn_case(drawn, property)
    expect_sellers_refunds_pointed_out(case)
    expect_sellers_refunds_pointed_out(with_every_gap_refunded(case))
  }
}
