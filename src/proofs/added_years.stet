// Proves that a case which asks for no more years has its whole refund.
part of reports

pub proof fn years_not_asked_for_add_nothing(case: Case, longer: Case) {
  require adds_years_up_to_the_claim(case, longer)

  claim if rebuild(case) returns report and rebuild(longer) returns longer_report {
    if asks_for_no_year(report) { report.total.refund == longer_report.total.refund }
  }

  if rebuild(case) returns report and rebuild(longer) returns longer_report {
    if asks_for_no_year(report) { refunds_agree(case, longer, report, longer_report) }
  }
}

// The added years may have any values, sales and levies, but no decision.
pub spec fn adds_years_up_to_the_claim(case: Case, longer: Case) -> Bool {
  case.rules == longer.rules
    and case.appeal == longer.appeal
    and case.years.size <= longer.years.size
    and every at in 0..case.years.size { longer.years[at] == case.years[at] }
    and every at in case.years.size..longer.years.size {
      longer.years[at].decision is none and longer.years[at].year <= case.appeal.claim_year
    }
}

pub spec fn asks_for_no_year(report: Report) -> Bool {
  every doubt in report.to_check { doubt is not :year_not_given(_) }
}

proof fn refunds_agree(case: Case, longer: Case, report: Report, longer_report: Report) {
  require adds_years_up_to_the_claim(case, longer)
  require is_report_for(case, report), is_report_for(longer, longer_report)
  require points_out_just_what_is_true(case, report), asks_for_no_year(report)

  claim report.total.refund == longer_report.total.refund

  given = case.years.size
  if given < longer.years.size {
    // The claim's own year can always be refunded, so it's asked for if any is.
    prove not report.to_check.has(:year_not_given(doubts.WholeYear {
      year: case.appeal.claim_year,
    }))

    // So the values have met, and the freeze is over.
    prove gap_of(report.years[given - 1].taxable_value) == 0
      and not values.freeze_reaches(case, given)
  }

  history = report.years.map(each => each.taxable_value)
  longer_history = longer_report.years.map(each => each.taxable_value)
  prove every at in 0..given { report.years[at] == longer_report.years[at] } by {
    given_values_agree(case, longer, history, longer_history, at)
    only_one_year_fits(case, case.years[at], report.years[at], longer_report.years[at])
  }

  prove every at in given..longer.years.size { longer_report.years[at].total.refund == 0 } by {
    no_gap_opens(longer, longer_history, given, at)
    no_gap_refunds_nothing(longer, longer.years[at], longer_report.years[at])
  }

  prove longer_report.years[given..].sum(each => each.total.refund.units) == 0
}

proof fn given_values_agree(
  case: Case,
  longer: Case,
  history: [Values],
  longer_history: [Values],
  at: Int,
) {
  require adds_years_up_to_the_claim(case, longer)
  require cases.can_be_carried(case), cases.can_be_carried(longer)
  require values.is_carried(case, history), values.is_carried(longer, longer_history)
  require 0 <= at < history.size <= longer_history.size

  claim history[at] == longer_history[at]

  if at > 0 {
    given_values_agree(case, longer, history, longer_history, at - 1)
  }
}

// Once the values have met and the freeze is over, only a decision can part them.
proof fn no_gap_opens(case: Case, history: [Values], first: Int, at: Int) {
  require cases.can_be_carried(case), values.is_carried(case, history)
  require 1 <= first <= at < history.size
  require gap_of(history[first - 1]) == 0, not values.freeze_reaches(case, first)
  require values.has_no_decision(case.years, first, at)

  claim gap_of(history[at]) == 0

  if at > first { no_gap_opens(case, history, first, at - 1) }
}

proof fn no_gap_refunds_nothing(case: Case, facts: TaxYear, rebuilt: RebuiltYear) {
  require is_year_for(case, facts, rebuilt.taxable_value, rebuilt),
    gap_of(rebuilt.taxable_value) == 0
  require is_total(rebuilt.total, rebuilt.bills.map(bill => bill.saving))

  claim rebuilt.total.refund == 0
}
