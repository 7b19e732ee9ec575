// Finds the signs that a case is incomplete, or was entered wrongly. None of them changes an
// amount.
import json { Json }
import ./amounts { Year }
import ./cases { Case }
import ./reports { RebuiltYear }

// One entry under "To check".
pub type Doubt =
  | payment_differs(Payment)   // a payment isn't the rebuilt original tax
  | no_levies(WholeYear)       // a refundable year has a gap in taxable value, but no levies
  | year_not_given(WholeYear)  // the case stops short of a refundable year, with a gap still open

pub Doubt is Json { tag = :member("kind") }

pub data Payment { year: Year, body: Text }
pub data WholeYear { year: Year }

// Returns them by year.
pub fn find_doubts(case: Case, years: [RebuiltYear]) -> List<Doubt> {
  require not years.is_empty()

  years.flat_map(rebuilt => doubts_about_bills(rebuilt))
    + years_not_given(case, years[years.size - 1])
}

fn doubts_about_bills(rebuilt: RebuiltYear) -> List<Doubt> {
  year = rebuilt.year
  if rebuilt.bills.is_empty() and could_refund(rebuilt) { return [:no_levies(WholeYear { year })] }

  rebuilt.bills
    .filter(bill => not bill.was_paid_as_rebuilt())
    .map(bill => Doubt.payment_differs(Payment { year, body: bill.body }))
}

// A levy that's left out of such a year may lose the owner a refund.
fn could_refund(rebuilt: RebuiltYear) -> Bool {
  rebuilt.is_refundable and rebuilt.taxable_value.gap() > 0
}

fn years_not_given(case: Case, last: RebuiltYear) -> List<Doubt> {
  if last.taxable_value.gap() == 0 { return [] }

  var found = List<Doubt>()
  for year in last.year + 1..case.appeal.claim_year + 1 {
    if case.is_refundable(year) { found.push(:year_not_given(WholeYear { year })) }
  }

  found
}
