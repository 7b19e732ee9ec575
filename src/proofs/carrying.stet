// The lemmas about how taxable values are carried from year to year.
part of values

// Only one history follows the rules, and it's the one that `original_at` and `corrected_at` give.
pub proof fn carried_history_is_unique(case: Case, history: [Values]) {
  require can_be_carried(case), is_carried(case, history)

  claim every at in 0..history.size {
    history[at].original == original_at(case, at)
      and history[at].corrected == corrected_at(case, final_year(case), at)
  }

  last = history.size - 1
  if last > 0 { carried_history_is_unique(case, history[..last]) }
}

// What an owner can count on in any history that follows the rules.
pub proof fn carried_history_is_safe(case: Case, history: [Values]) {
  require can_be_carried(case), is_carried(case, history)

  claim every at in 0..history.size {
    history[at].corrected <= history[at].original <= case.years[at].market_value
  }

  // Only a decision or the freeze opens a gap that has closed.
  claim every at in 1..history.size {
    if gap_of(history[at - 1]) == 0 and gap_of(history[at]) != 0 {
      case.years[at].decision is not none or freeze_reaches(case, at)
    }
  }

  claim every sold in 1..history.size {
    every at in sold..history.size {
      if case.years[sold].sale == :resetting and has_no_decision(case.years, sold, at) {
        gap_of(history[at]) == 0
      }
    }
  }

  // By induction on the years: a value that starts no higher than another ends no higher.
  last = history.size - 1
  if last > 0 { carried_history_is_safe(case, history[..last]) }
}

// Whichever later decisions are counted, the corrected value is no more than the original.
pub proof fn decisions_only_lower(case: Case, through: Int, at: Int) {
  require can_be_carried(case), 0 <= at < case.years.size

  claim corrected_at(case, through, at) <= original_at(case, at)

  if at > 0 { decisions_only_lower(case, through, at - 1) }
}

// Counting the year at `position` raises no value. It changes none unless that year has a decision,
// and then none before it.
pub proof fn a_year_only_lowers(case: Case, position: Int, at: Int) {
  require can_be_carried(case), 0 <= position < case.years.size, 0 <= at < case.years.size

  spec before = value_before(case, case.appeal.year + position, at)
  spec after = corrected_at(case, case.appeal.year + position, at)
  claim after <= before
  claim if at < position or (position > 0 and case.years[position].decision is none) {
    after == before
  }

  if at > 0 { a_year_only_lowers(case, position, at - 1) }
}

// From a resetting sale on, it makes no difference whether a decision before it is counted.
pub proof fn a_reset_forgets(case: Case, year: Int, sold: Int, at: Int) {
  require can_be_carried(case), 1 <= sold <= at < case.years.size
  require case.years[sold].sale == :resetting, year < case.years[sold].year

  claim value_before(case, year, at) == corrected_at(case, year, at)

  if at > sold { a_reset_forgets(case, year, sold, at - 1) }
}
