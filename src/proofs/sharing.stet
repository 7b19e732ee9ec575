// The lemmas that `find_shares` uses to prove its claims.
part of decisions

// A year with no decision adds nothing, and one with a decision takes nothing away.
proof fn a_year_only_adds(case: Case, position: Int, part: SavingPart) {
  require can_be_carried(case), 0 <= position < case.years.size

  spec year = case.appeal.year + position
  claim cents_before(case, year, part) <= cents_through(case, year, part)
  claim if position > 0 and case.years[position].decision is none {
    cents_before(case, year, part) == cents_through(case, year, part)
  }

  if position == 0 {
    prove every at in 0..case.years.size { 0 <= cents_in_year(case, year, part, at) } by {
      values.a_year_only_lowers(case, position, at)
    }
  } else {
    prove every at in 0..case.years.size {
      cents_in_year(case, year - 1, part, at) <= cents_in_year(case, year, part, at)
        and if case.years[position].decision is none {
          cents_in_year(case, year - 1, part, at) == cents_in_year(case, year, part, at)
        }
    } by {
      values.a_year_only_lowers(case, position, at)
    }
  }
}

proof fn only_a_decision_changes_values(case: Case, position: Int) {
  require can_be_carried(case), 0 <= position < case.years.size

  spec year = case.appeal.year + position
  claim values_before(case, year + 1) == values_through(case, year)
  claim if position > 0 and case.years[position].decision is none {
    values_before(case, year) == values_through(case, year)
  }

  if position > 0 and case.years[position].decision is none {
    prove every at in 0..case.years.size {
      value_before(case, year, at) == corrected_at(case, year, at)
    }
  }
}

// The values that count the decisions up to `through` give the total that counts them.
proof fn values_give_the_total(
  case: Case,
  through: Int,
  original: [Dollars],
  corrected: [Dollars],
) {
  require can_be_carried(case), case.years.size == original.size == corrected.size
  require every at in 0..case.years.size {
    original[at] == original_at(case, at) and corrected[at] == corrected_at(case, through, at)
  }

  claim every at in 0..case.years.size { corrected[at] <= original[at] }
  claim every part: SavingPart {
    cents_between(case, original, corrected, part) == cents_through(case, through, part)
  }

  // This is why no saving is negative, whichever decisions are counted.
  prove every at in 0..case.years.size { corrected[at] <= original[at] } by {
    values.decisions_only_lower(case, through, at)
  }
}

proof fn resets_end_a_share(case: Case, share: DecisionShare) {
  require can_be_carried(case), share.year >= case.appeal.year, is_added_benefit(case, share)

  claim ends_by_next_reset(case, share)

  (before, after) = (values_before(case, share.year), values_through(case, share.year))
  prove every sold in 1..case.years.size {
    if case.years[sold].sale == :resetting and case.years[sold].year > share.year {
      every at in sold..case.years.size { before[at] == after[at] }
    }
  } by {
    prove every at in sold..case.years.size { before[at] == after[at] } by {
      values.a_reset_forgets(case, share.year, sold, at)
    }
  }
}
