// The library's entry point: `rebuild` takes a cases.Case, and returns what the appeal is worth.
import ./amounts { Dollars, Year }
import ./benefits { Benefit }
import ./bills { Bill, Saving }
import ./cases { Case, TaxYear }
import ./values { Values }

pub data Report {
  years: List<RebuiltYear>,
  bodies: Map<Text, Saving>,  // each taxing body's total, in the order that they first appear
  total: Saving,
  benefit: Benefit,
}

pub data RebuiltYear {
  year: Year,
  market_value: Dollars,  // the corrected one, in the year of the appeal
  taxable_value: Values,
  is_refundable: Bool,
  bills: List<Bill>,  // one for each of the year's levies, in their order
  total: Saving,
}

// A total passed about 92 quadrillion dollars, which is all the cents that an Int holds.
pub data TooLarge {}

pub TooLarge is Shown {
  fn text(self) -> LogLine { "a total is too large to count in cents" }
}

// Fails with a cases.Problem or TooLarge.
pub fn rebuild(case: Case) -> Report {
  history = values.carry_forward(case)
  proof values.carried_history_is_safe(case, history)

  var years = List<RebuiltYear>(), total = Saving {}
  for at, facts in case.years {
    rebuilt = rebuild_year(case, facts, history[at])
    total = total.plus(rebuilt.total) else fail TooLarge {}
    years.push(rebuilt)
  }

  bodies = totals_by_body(years)
  Report { years, bodies, total, benefit: benefits.find_benefit(case.years, history) }
}

fn rebuild_year(case: Case, facts: TaxYear, taxable_value: Values) -> RebuiltYear {
  require taxable_value.corrected <= taxable_value.original

  is_refundable = case.is_refundable(facts.year)
  var rebuilt = List<Bill>(), total = Saving {}
  for levy in facts.levies {
    bill = bills.rebuild_bill(levy, taxable_value, is_refundable)
    total = total.plus(bill.saving) else fail TooLarge {}
    rebuilt.push(bill)
  }

  is_appealed = facts.year == case.appeal.year
  market_value = if is_appealed { case.appeal.corrected_market_value } else { facts.market_value }
  RebuiltYear {
    year: facts.year,
    market_value,
    taxable_value,
    is_refundable,
    bills: rebuilt,
    total,
  }
}

fn totals_by_body(years: [RebuiltYear]) -> Map<Text, Saving> {
  var totals = Map<Text, Saving>()
  for rebuilt in years {
    for bill in rebuilt.bills {
      so_far = totals.get(bill.body) else Saving {}
      totals[bill.body] = so_far.plus(bill.saving) else fail TooLarge {}
    }
  }

  totals
}
