// Finds the signs that a case is incomplete, or was entered wrongly. None of them changes an
// amount.
import json { Json }
import ./amounts { Year }
import ./cases { Case }
import ./reports { RebuiltYear }

// One entry under "To check".
pub type Doubt =
  | payment_differs(Payment)   // a payment isn't the rebuilt original tax
  | no_levies(WholeYear)       // a refundable year has a gap in taxable value, but no levies
  | year_not_given(WholeYear)  // the case stops short of a refundable year, with a gap still open
  | missing_body(MissingBody)  // a refundable year has a gap and other levies, but not this one

pub Doubt is Json { tag = :member("kind") }

pub data Payment { year: Year, body: Text }
pub data WholeYear { year: Year }

// `year` is the first that the body is missing from, and `later_years` counts the others.
pub data MissingBody { year: Year, body: Text, later_years: Int }

pub fn Doubt.year(self) -> Year {
  match self {
    :payment_differs(payment) => payment.year
    :no_levies(whole) | :year_not_given(whole) => whole.year
    :missing_body(missing) => missing.year
  }
}

// Returns them by year. In each, the payments come first, and then the missing bodies in the order
// of `bodies`, which is every one that has a levy in the case.
pub fn find_doubts(case: Case, years: [RebuiltYear], bodies: [Text]) -> List<Doubt> {
  require not years.is_empty()

  var found = years.flat_map(rebuilt => doubts_about_bills(rebuilt))
  found.append(missing_bodies(years, bodies))
  found.append(years_not_given(case, years[years.size - 1]))
  found.sort_by(doubt => doubt.year())  // The sort is stable.
  found
}

fn doubts_about_bills(rebuilt: RebuiltYear) -> List<Doubt> {
  year = rebuilt.year
  if rebuilt.bills.is_empty() and could_refund(rebuilt) { return [:no_levies(WholeYear { year })] }

  rebuilt.bills
    .filter(bill => not bill.was_paid_as_rebuilt())
    .map(bill => Doubt.payment_differs(Payment { year, body: bill.body }))
}

// A levy that's left out of such a year may lose the owner a refund.
fn could_refund(rebuilt: RebuiltYear) -> Bool {
  rebuilt.is_refundable and rebuilt.taxable_value.gap() > 0
}

// Of the years that every body should be in, how many one is in: in all, and before it misses one.
data Presence { total: Int = 0, unbroken: Int = 0 }

// Looking for each body in each year would take far too long on a large case, so this counts.
fn missing_bodies(years: [RebuiltYear], bodies: [Text]) -> List<Doubt> {
  expected = years.filter(rebuilt => could_refund(rebuilt) and not rebuilt.bills.is_empty())
  presences = count_presences(expected)
  var found = List<Doubt>()
  for body in bodies {
    presence = presences.get(body) else Presence {}
    first = expected.get(presence.unbroken) else continue
    later_years = expected.size - presence.total - 1
    found.push(:missing_body(MissingBody { year: first.year, body, later_years }))
  }

  found
}

// A body has at most one bill in a year.
fn count_presences(years: [RebuiltYear]) -> Map<Text, Presence> {
  var presences = Map<Text, Presence>()
  for at, rebuilt in years {
    for bill in rebuilt.bills {
      edit presence = presences.get_or_insert(bill.body, Presence {})
      presence.total += 1
      if presence.unbroken == at { presence.unbroken += 1 }
    }
  }

  presences
}

fn years_not_given(case: Case, last: RebuiltYear) -> List<Doubt> {
  if last.taxable_value.gap() == 0 { return [] }

  var found = List<Doubt>()
  for year in last.year + 1..case.appeal.claim_year + 1 {
    if case.is_refundable(year) { found.push(:year_not_given(WholeYear { year })) }
  }

  found
}
