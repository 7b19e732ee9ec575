// Proves that winning a later year changes no earlier year, and no earlier decision's share.
part of reports

// Any decision from the year at `first` on may be added, changed or taken away.
pub proof fn later_wins_change_nothing_earlier(case: Case, other: Case, first: Int) {
  require differ_only_in_later_decisions(case, other, first)

  claim if rebuild(case) returns report and rebuild(other) returns other_report {
    agree_before(case.appeal.year + first, report, other_report)
  }

  if rebuild(case) returns report and rebuild(other) returns other_report {
    reports_agree(case, other, first, report, other_report)
  }
}

pub spec fn differ_only_in_later_decisions(case: Case, other: Case, first: Int) -> Bool {
  case.rules == other.rules
    and case.appeal == other.appeal
    and 1 <= first <= case.years.size == other.years.size
    and every at in 0..case.years.size {
      other.years[at] == TaxYear { ..case.years[at], decision: other.years[at].decision }
        and (at >= first or other.years[at].decision == case.years[at].decision)
    }
}

// Each of the report's years and shares from before `year` is in the other report too.
pub spec fn agree_before(year: Int, report: Report, other: Report) -> Bool {
  report.years.size == other.years.size
    and every at in 0..report.years.size {
      if report.years[at].year < year { report.years[at] == other.years[at] }
    }
    and every share in report.decisions {
      if share.year < year { other.decisions.has(share) }
    }
}

proof fn reports_agree(case: Case, other: Case, first: Int, report: Report, other_report: Report) {
  require differ_only_in_later_decisions(case, other, first)
  require is_report_for(case, report), is_report_for(other, other_report)

  claim agree_before(case.appeal.year + first, report, other_report)

  values.carried_history_is_unique(case, report.years.map(each => each.taxable_value))
  values.carried_history_is_unique(other, other_report.years.map(each => each.taxable_value))
  prove every at in 0..first { report.years[at] == other_report.years[at] } by {
    values_agree(case, other, first, final_year(case), at)
    only_one_year_fits(case, case.years[at], report.years[at], other_report.years[at])
  }

  prove every share in report.decisions {
    if share.year < case.appeal.year + first { other_report.decisions.has(share) }
  } by {
    share_is_kept(case, other, first, report.decisions, other_report.decisions, share)
  }
}

proof fn values_agree(case: Case, other: Case, first: Int, through: Int, at: Int) {
  require differ_only_in_later_decisions(case, other, first), cases.can_be_carried(case)
  require 0 <= at < case.years.size, at < first or through < case.appeal.year + first

  claim values.original_at(case, at) == values.original_at(other, at)
  claim values.corrected_at(case, through, at) == values.corrected_at(other, through, at)

  if at > 0 { values_agree(case, other, first, through, at - 1) }
}

proof fn share_is_kept(
  case: Case,
  other: Case,
  first: Int,
  shares: [DecisionShare],
  other_shares: [DecisionShare],
  share: DecisionShare,
) {
  require differ_only_in_later_decisions(case, other, first), cases.can_be_carried(case)
  require decisions.are_shares_for(case, case.years, shares)
  require decisions.are_shares_for(other, other.years, other_shares)
  require shares.has(share), share.year < case.appeal.year + first

  claim other_shares.has(share)

  prove any at in 0..first {
    case.years[at].year == share.year and (at == 0 or case.years[at].decision is not none)
  }

  prove other_shares.map(each => each.year).has(share.year)

  if other_shares.first_where(each => each.year == share.year) is some(kept) {
    only_one_share_fits(case, other, first, share, kept)
  }
}

proof fn only_one_share_fits(
  case: Case,
  other: Case,
  first: Int,
  share: DecisionShare,
  kept: DecisionShare,
) {
  require differ_only_in_later_decisions(case, other, first), cases.can_be_carried(case)
  require kept.year == share.year < case.appeal.year + first
  require decisions.is_added_saving(case, share), decisions.is_added_benefit(case, share)
  require decisions.is_added_saving(other, kept), decisions.is_added_benefit(other, kept)

  claim kept == share

  prove every part: SavingPart { cents_of(part, kept.saving) == cents_of(part, share.saving) } by {
    totals_agree(case, other, first, share.year - 1, part)
    totals_agree(case, other, first, share.year, part)  // A share is the difference of these two.
  }

  prove every at in 0..case.years.size {
    values.value_before(case, share.year, at) == values.value_before(other, share.year, at)
      and values.corrected_at(case, share.year, at) == values.corrected_at(other, share.year, at)
  } by {
    values_agree(case, other, first, share.year - 1, at)
    values_agree(case, other, first, share.year, at)  // Its benefit is the gap between these two.
  }
}

proof fn totals_agree(case: Case, other: Case, first: Int, through: Int, part: SavingPart) {
  require differ_only_in_later_decisions(case, other, first), cases.can_be_carried(case)
  require through < case.appeal.year + first

  claim decisions.cents_through(case, through, part)
    == decisions.cents_through(other, through, part)

  prove every at in 0..case.years.size {
    decisions.cents_in_year(case, through, part, at)
      == decisions.cents_in_year(other, through, part, at)
  } by {
    values_agree(case, other, first, through, at)
  }
}
