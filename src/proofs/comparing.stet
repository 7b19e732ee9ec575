// What the three proofs that compare two reports have in common: earlier_years, longer_freezes and
// added_years.
part of reports

// The claims of `rebuild` that those proofs start from.
spec fn is_report_for(case: Case, report: Report) -> Bool {
  cases.can_be_carried(case)
    and follows_the_rules(case, report)
    and harms_nobody(report.years)
    and adds_up(report)
    and decisions.are_shares_for(case, case.years, report.decisions)
}

// A year's facts and its taxable values settle all the rest of it.
proof fn only_one_year_fits(case: Case, facts: TaxYear, rebuilt: RebuiltYear, other: RebuiltYear) {
  require is_year_for(case, facts, rebuilt.taxable_value, rebuilt)
  require is_year_for(case, facts, rebuilt.taxable_value, other)
  require every bill in rebuilt.bills { is_fair(bill) }, every bill in other.bills { is_fair(bill) }
  require is_total(rebuilt.total, rebuilt.bills.map(bill => bill.saving))
  require is_total(other.total, other.bills.map(bill => bill.saving))

  claim rebuilt == other
}
