// Proves that a longer freeze never makes the refund smaller, and changes neither an original value
// nor the appeal's own year.
part of reports

// The shorter freeze may be of 0 years, which is none.
pub proof fn a_longer_freeze_only_helps(case: Case, longer: Case) {
  require differ_only_in_a_longer_freeze(case, longer)

  claim if rebuild(case) returns report and rebuild(longer) returns longer_report {
    keeps_what_is_not_frozen(report, longer_report)
      and report.total.refund <= longer_report.total.refund
  }

  if rebuild(case) returns report and rebuild(longer) returns longer_report {
    unfrozen_parts_agree(case, longer, report, longer_report)
    refund_only_grows(case, longer, report, longer_report)
  }
}

pub spec fn differ_only_in_a_longer_freeze(case: Case, longer: Case) -> Bool {
  case.rules == longer.rules
    and case.years == longer.years
    and case.appeal == Appeal { ..longer.appeal, freeze_years: case.appeal.freeze_years }
    and case.appeal.freeze_years <= longer.appeal.freeze_years
}

// Both reports have the same first year, bills and all, and the same original value in each year.
pub spec fn keeps_what_is_not_frozen(report: Report, other: Report) -> Bool {
  1 <= report.years.size == other.years.size
    and report.years[0] == other.years[0]
    and every at in 0..report.years.size {
      report.years[at].taxable_value.original == other.years[at].taxable_value.original
    }
}

proof fn unfrozen_parts_agree(case: Case, longer: Case, report: Report, longer_report: Report) {
  require differ_only_in_a_longer_freeze(case, longer)
  require is_report_for(case, report), is_report_for(longer, longer_report)

  claim keeps_what_is_not_frozen(report, longer_report)

  values.carried_history_is_unique(case, report.years.map(each => each.taxable_value))
  values.carried_history_is_unique(longer, longer_report.years.map(each => each.taxable_value))
  only_one_year_fits(case, case.years[0], report.years[0], longer_report.years[0])
}

proof fn refund_only_grows(case: Case, longer: Case, report: Report, longer_report: Report) {
  require differ_only_in_a_longer_freeze(case, longer)
  require is_report_for(case, report), is_report_for(longer, longer_report)

  claim report.total.refund <= longer_report.total.refund

  through = final_year(case)
  history = report.years.map(each => each.taxable_value)
  longer_history = longer_report.years.map(each => each.taxable_value)
  total_is_through_last_year(case, history, report.years, report.total)
  total_is_through_last_year(longer, longer_history, longer_report.years, longer_report.total)
  prove every at in 0..case.years.size {
    decisions.cents_in_year(case, through, :refund, at)
      <= decisions.cents_in_year(longer, through, :refund, at)
  } by {
    a_years_refund_only_grows(case, longer, through, at)
  }
}

proof fn a_years_refund_only_grows(case: Case, longer: Case, through: Int, at: Int) {
  require differ_only_in_a_longer_freeze(case, longer), cases.can_be_carried(case)
  require 0 <= at < case.years.size

  claim decisions.cents_in_year(case, through, :refund, at)
    <= decisions.cents_in_year(longer, through, :refund, at)

  a_longer_freeze_only_lowers(case, longer, through, at)

  // A lower value refunds no less on any one levy.
  original = values.original_at(case, at)
  (higher, lower) =
    (values.corrected_at(case, through, at), values.corrected_at(longer, through, at))
  is_refundable = case.appeal.claim_year - case.years[at].year <= case.rules.refund_years
  prove every levy in case.years[at].levies {
    decisions.cents_saved(levy, original, higher, is_refundable, :refund)
      <= decisions.cents_saved(levy, original, lower, is_refundable, :refund)
  }
}

proof fn a_longer_freeze_only_lowers(case: Case, longer: Case, through: Int, at: Int) {
  require differ_only_in_a_longer_freeze(case, longer), cases.can_be_carried(case)
  require 0 <= at < case.years.size

  claim values.original_at(longer, at) == values.original_at(case, at)
  claim values.corrected_at(longer, through, at) <= values.corrected_at(case, through, at)

  if at > 0 { a_longer_freeze_only_lowers(case, longer, through, at - 1) }
}
