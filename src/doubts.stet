// Finds the signs that a case is incomplete, or was entered wrongly. None of them changes an
// amount.
import json { Json }
import ./amounts { Dollars, Usd, Year }
import ./bills { Bill, has_bill_from }
import ./cases { Case, TaxYear }
import ./reports { RebuiltYear }
import ./values { gap_of }

// One entry under "To check".
pub type Doubt =
  | refund_spans_sale(SpannedSale)  // there's some refund on each side of a resetting sale
  | set_value_not_used(SetValue)  // a later decision sets a taxable value, but a lower one stands
  | paid_as_corrected(Payment)  // a payment isn't the original tax, but is the corrected one
  | payment_differs(Payment)  // a payment is neither the original tax nor the corrected one
  | no_levies(WholeYear)  // a refundable year has a gap in taxable value, but no levies
  | year_not_given(WholeYear)  // the case stops in a gap or a freeze, short of a refundable year
  | missing_body(MissingBody)  // a refundable year has a gap and other levies, but not this one

pub Doubt is Json { tag = :member("kind") }

// `refund_before` is the refund of all the years before the sale's.
pub data SpannedSale { year: Year, refund_before: Usd }

pub data SetValue { year: Year, set_value: Dollars }
pub data Payment { year: Year, body: Text }
pub data WholeYear { year: Year }

// `year` is the first that the body is missing from, and `later_years` counts the others.
pub data MissingBody { year: Year, body: Text, later_years: Int }

pub fn Doubt.year(self) -> Year {
  match self {
    :refund_spans_sale(sale) => sale.year
    :set_value_not_used(unused) => unused.year
    :paid_as_corrected(payment) | :payment_differs(payment) => payment.year
    :no_levies(whole) | :year_not_given(whole) => whole.year
    :missing_body(missing) => missing.year
  }
}

// Says what it takes for each kind to be true of a case and its rebuilt years.
pub spec fn is_true_of(doubt: Doubt, case: Case, years: [RebuiltYear]) -> Bool {
  match doubt {
    :refund_spans_sale(sale) => is_spanned(sale, case.years, years)
    :set_value_not_used(unused) => is_unused(unused, case.years, years)
    :paid_as_corrected(_) | :payment_differs(_) | :no_levies(_) => any rebuilt in years {
      is_about_bills(doubt, rebuilt)
    }
    :year_not_given(whole) => years.last() is some(last) and is_not_given(whole.year, case, last)
    :missing_body(missing) => any rebuilt in years { has_bill_from(missing.body, rebuilt.bills) }
      and is_missing_as_said(missing, years.filter(rebuilt => expects_every_body(rebuilt)))
  }
}

pub spec fn is_spanned(sale: SpannedSale, given: [TaxYear], years: [RebuiltYear]) -> Bool {
  any at in 0..min(given.size, years.size) {
    given[at].year == sale.year
      and given[at].sale == :resetting
      and sale.refund_before.units == cents_refunded(years[..at])
      and sale.refund_before > 0
      and cents_refunded(years[at..]) > 0
  }
}

pub spec fn cents_refunded(years: [RebuiltYear]) -> Int {
  years.sum(rebuilt => rebuilt.total.refund.units)
}

pub spec fn is_unused(unused: SetValue, given: [TaxYear], years: [RebuiltYear]) -> Bool {
  any at in 0..min(given.size, years.size) {
    given[at].year == unused.year
      and given[at].decision is some(won)
      and won.corrected_taxable_value == unused.set_value
      and unused.set_value > years[at].taxable_value.corrected
  }
}

pub spec fn is_about_bills(doubt: Doubt, rebuilt: RebuiltYear) -> Bool {
  match doubt {
    :paid_as_corrected(payment) => payment.year == rebuilt.year and any bill in rebuilt.bills {
      bill.body == payment.body
        and bill.paid != bill.original_tax
        and bill.paid == bill.corrected_tax
    }
    :payment_differs(payment) => payment.year == rebuilt.year and any bill in rebuilt.bills {
      bill.body == payment.body
        and bill.paid != bill.original_tax
        and bill.paid != bill.corrected_tax
    }
    :no_levies(whole) => whole.year == rebuilt.year
      and rebuilt.is_refundable
      and gap_of(rebuilt.taxable_value) > 0
      and rebuilt.bills.size == 0
    :refund_spans_sale(_) | :set_value_not_used(_) | :year_not_given(_) | :missing_body(_) => false
  }
}

pub spec fn is_not_given(year: Int, case: Case, last: RebuiltYear) -> Bool {
  (gap_of(last.taxable_value) != 0 or values.freeze_reaches(case, case.years.size))
    and year > last.year
    and 0 <= case.appeal.claim_year - year <= case.rules.refund_years
}

pub spec fn expects_every_body(rebuilt: RebuiltYear) -> Bool {
  rebuilt.is_refundable and gap_of(rebuilt.taxable_value) > 0 and rebuilt.bills.size > 0
}

pub spec fn is_missing_as_said(missing: MissingBody, expected: [RebuiltYear]) -> Bool {
  missing.later_years + 1 == expected.count(each => not has_bill_from(missing.body, each.bills))
    and any at in 0..expected.size {
      expected[at].year == missing.year
        and not has_bill_from(missing.body, expected[at].bills)
        and every earlier in 0..at { has_bill_from(missing.body, expected[earlier].bills) }
    }
}

pub spec fn has_distinct_bills(rebuilt: RebuiltYear) -> Bool {
  every at in 0..rebuilt.bills.size {
    every earlier in 0..at { rebuilt.bills[earlier].body != rebuilt.bills[at].body }
  }
}

// Returns them by year. In each, a sale comes first, then a set value, then the payments, and then
// the missing bodies in the order of `bodies`, which is every one that has a levy in the case.
pub fn find_doubts(case: Case, years: [RebuiltYear], bodies: [Text], refund: Usd) -> List<Doubt> {
  require 1 <= years.size == case.years.size
  proved require is_refund_of(refund, years)
  proved require every rebuilt in years { has_distinct_bills(rebuilt) }
  proved require every body: Text {
    bodies.has(body) == any rebuilt in years { has_bill_from(body, rebuilt.bills) }
  }

  claim every doubt: Doubt { result.has(doubt) == is_true_of(doubt, case, years) }

  var found = spanned_sales(case.years, years, refund)
  found.append(unused_set_values(case.years, years))
  found.append(years.flat_map(rebuilt => doubts_about_bills(rebuilt)))
  expected = years.filter(rebuilt => could_refund(rebuilt) and not rebuilt.bills.is_empty())
  prove expected == years.filter(rebuilt => expects_every_body(rebuilt))
  found.append(missing_bodies(expected, bodies))
  found.append(years_not_given(case, years[years.size - 1]))
  prove every doubt: Doubt { found.has(doubt) == is_true_of(doubt, case, years) }
  found.sort_by(doubt => doubt.year())  // The sort is stable.
  found
}

pub spec fn is_refund_of(refund: Usd, years: [RebuiltYear]) -> Bool {
  refund.units == cents_refunded(years) and every rebuilt in years { rebuilt.total.refund >= 0 }
}

fn spanned_sales(given: [TaxYear], years: [RebuiltYear], refund: Usd) -> List<Doubt> {
  require given.size == years.size
  proved require is_refund_of(refund, years)

  claim never panics
  claim every doubt: Doubt {
    result.has(doubt) == (doubt is :refund_spans_sale(sale) and is_spanned(sale, given, years))
  }

  var found = List<Doubt>(), refund_before: Usd = 0
  for at, facts in given {
    invariant refund_before.units == cents_refunded(years[..at])
    invariant every doubt: Doubt {
      found.has(doubt)
        == (doubt is :refund_spans_sale(sale) and is_spanned(sale, given[..at], years))
    }

    if facts.resets() and 0 < refund_before < refund {
      found.push(:refund_spans_sale(SpannedSale { year: facts.year, refund_before }))
    }

    refund_before += years[at].total.refund
  }

  found
}

fn unused_set_values(given: [TaxYear], years: [RebuiltYear]) -> List<Doubt> {
  require given.size == years.size

  claim every doubt: Doubt {
    result.has(doubt) == (doubt is :set_value_not_used(unused) and is_unused(unused, given, years))
  }

  var found = List<Doubt>()
  for at, facts in given {
    set_value = facts.decision?.corrected_taxable_value else continue
    if set_value > years[at].taxable_value.corrected {
      found.push(:set_value_not_used(SetValue { year: facts.year, set_value }))
    }
  }

  found
}

fn doubts_about_bills(rebuilt: RebuiltYear) -> List<Doubt> {
  claim every doubt: Doubt { result.has(doubt) == is_about_bills(doubt, rebuilt) }

  year = rebuilt.year
  if rebuilt.bills.is_empty() and could_refund(rebuilt) { return [:no_levies(WholeYear { year })] }

  rebuilt.bills
    .filter(bill => not bill.was_paid_original_tax())
    .map(bill => doubt_about_payment(year, bill))
}

// The case can't tell a bill that was reissued from one that was paid short by just its saving.
fn doubt_about_payment(year: Year, bill: Bill) -> Doubt {
  payment = Payment { year, body: bill.body }
  if bill.paid == bill.corrected_tax {
    :paid_as_corrected(payment)
  } else {
    :payment_differs(payment)
  }
}

// A levy that's left out of such a year may lose the owner a refund.
fn could_refund(rebuilt: RebuiltYear) -> Bool {
  rebuilt.is_refundable and rebuilt.taxable_value.gap() > 0
}

// Of the years that every body should be in, how many one is in: in all, and before it misses one.
data Presence { total: Int = 0, unbroken: Int = 0 }

// `expected` is the years that every body should be in. Looking for each body in each of them would
// take far too long on a large case, so this counts.
fn missing_bodies(expected: [RebuiltYear], bodies: [Text]) -> List<Doubt> {
  proved require every rebuilt in expected { has_distinct_bills(rebuilt) }

  claim every doubt: Doubt {
    result.has(doubt)
      == (doubt is :missing_body(missing)
        and bodies.has(missing.body)
        and is_missing_as_said(missing, expected))
  }

  presences = count_presences(expected)
  var found = List<Doubt>()
  for at, body in bodies {
    invariant every doubt: Doubt {
      found.has(doubt)
        == (doubt is :missing_body(missing)
          and bodies[..at].has(missing.body)
          and is_missing_as_said(missing, expected))
    }

    presence = presences.get(body) else Presence {}
    first = expected.get(presence.unbroken) else continue
    later_years = expected.size - presence.total - 1
    found.push(:missing_body(MissingBody { year: first.year, body, later_years }))
  }

  found
}

spec fn is_presence(presence: Presence, body: Text, years: [RebuiltYear]) -> Bool {
  years.size - presence.total == years.count(each => not has_bill_from(body, each.bills))
    and 0 <= presence.unbroken <= years.size
    and every at in 0..presence.unbroken { has_bill_from(body, years[at].bills) }
    and (presence.unbroken == years.size or not has_bill_from(body, years[presence.unbroken].bills))
}

fn count_presences(years: [RebuiltYear]) -> Map<Text, Presence> {
  proved require every rebuilt in years { has_distinct_bills(rebuilt) }

  claim every body: Text { is_presence(result.get(body) else Presence {}, body, years) }

  var presences = Map<Text, Presence>()
  for at, rebuilt in years {
    invariant every body: Text {
      is_presence(presences.get(body) else Presence {}, body, years[..at])
    }

    for position, bill in rebuilt.bills {
      invariant every body: Text {
        done = if has_bill_from(body, rebuilt.bills[..position]) { at + 1 } else { at }
        is_presence(presences.get(body) else Presence {}, body, years[..done])
      }

      edit presence = presences.get_or_insert(bill.body, Presence {})
      presence.total += 1
      if presence.unbroken == at { presence.unbroken += 1 }
    }
  }

  presences
}

fn years_not_given(case: Case, last: RebuiltYear) -> List<Doubt> {
  require not case.years.is_empty()

  claim every doubt: Doubt {
    result.has(doubt) == (doubt is :year_not_given(whole) and is_not_given(whole.year, case, last))
  }

  // A frozen year can open a gap, which may then outlast the freeze.
  if last.taxable_value.gap() == 0 and not values.is_freeze_running(case) { return [] }

  var found = List<Doubt>()
  for year in last.year + 1..case.appeal.claim_year + 1 {
    invariant every doubt: Doubt {
      found.has(doubt)
        == (doubt is :year_not_given(whole)
          and whole.year < year
          and is_not_given(whole.year, case, last))
    }

    if case.is_refundable(year) { found.push(:year_not_given(WholeYear { year })) }
  }

  found
}
