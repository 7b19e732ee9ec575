// The terms in which the decisions' shares are claimed, and the lemmas about them.
part of decisions

// There's a share for the appeal and for each later decision, in order, and each is what it adds.
pub spec fn are_shares_for(case: Case, years: [TaxYear], shares: [DecisionShare]) -> Bool {
  decided = years.filter(facts => facts.year == case.appeal.year or facts.decision is not none)
  shares.map(share => share.year) == decided.map(facts => facts.year) and every share in shares {
    is_added_saving(case, share) and is_added_benefit(case, share)
  }
}

pub spec fn is_added_saving(case: Case, share: DecisionShare) -> Bool {
  every part: SavingPart {
    cents_of(part, share.saving)
      == cents_through(case, share.year, part) - cents_before(case, share.year, part)
  }
}

pub spec fn is_added_benefit(case: Case, share: DecisionShare) -> Bool {
  (before, after) = (values_before(case, share.year), values_through(case, share.year))
  benefits.describes(share.benefit, case.years, before, after, share.year)
}

// Each year's taxable value, with just the decisions from before `year`.
pub spec fn values_before(case: Case, year: Int) -> [Int] {
  range_list(0, case.years.size).map(at => value_before(case, year, at))
}

// The same, with the decision of `year` too.
pub spec fn values_through(case: Case, year: Int) -> [Int] {
  range_list(0, case.years.size).map(at => corrected_at(case, year, at))
}

// One part of the case's total, with just the decisions from before `year`. There are none before
// the appeal.
pub spec fn cents_before(case: Case, year: Int, part: SavingPart) -> Int {
  if year == case.appeal.year { 0 } else { cents_through(case, year - 1, part) }
}

// One part of the case's total, if it had no decision after the year `through`.
pub spec fn cents_through(case: Case, through: Int, part: SavingPart) -> Int {
  range_list(0, case.years.size).sum(at => cents_in_year(case, through, part, at))
}

pub spec fn cents_in_year(case: Case, through: Int, part: SavingPart, at: Int) -> Int {
  facts = case.years.get(at) else return 0
  original = original_at(case, at)
  corrected = corrected_at(case, through, at)
  is_refundable = case.appeal.claim_year - facts.year <= case.rules.refund_years
  cents_on(facts.levies, original, corrected, is_refundable, part)
}

// The same total, for any taxable values.
spec fn cents_between(
  case: Case,
  original: [Dollars],
  corrected: [Dollars],
  part: SavingPart,
) -> Int {
  range_list(0, case.years.size).sum(
    at => cents_on(
      case.years[at].levies,
      original.get(at) else 0,
      corrected.get(at) else 0,
      case.appeal.claim_year - case.years[at].year <= case.rules.refund_years,
      part,
    )
  )
}

pub spec fn cents_on(
  levies: [Levy],
  original: Int,
  corrected: Int,
  is_refundable: Bool,
  part: SavingPart,
) -> Int {
  levies.sum(levy => cents_saved(levy, original, corrected, is_refundable, part))
}

pub spec fn cents_saved(
  levy: Levy,
  original: Int,
  corrected: Int,
  is_refundable: Bool,
  part: SavingPart,
) -> Int {
  (billed, owed) = (bills.cents_due(original, levy), bills.cents_due(corrected, levy))
  overpaid = max(min(levy.paid.units, billed) - owed, 0)
  match part {
    :refund => if is_refundable { overpaid } else { 0 }
    :unpaid => if is_refundable { billed - owed - overpaid } else { 0 }
    :too_old => if is_refundable { 0 } else { billed - owed }
  }
}

// No decision's benefit lasts into the year of a later resetting sale.
pub spec fn ends_by_next_reset(case: Case, share: DecisionShare) -> Bool {
  every facts in case.years {
    if facts.sale == :resetting and facts.year > share.year {
      match share.benefit {
        :never_began => true
        :ends(ending) => ending.year <= facts.year
        :continues(_) => false
      }
    }
  }
}

proof fn resets_end_a_share(case: Case, share: DecisionShare) {
  require can_be_carried(case), share.year >= case.appeal.year, is_added_benefit(case, share)

  claim ends_by_next_reset(case, share)

  (before, after) = (values_before(case, share.year), values_through(case, share.year))
  prove every sold in 1..case.years.size {
    if case.years[sold].sale == :resetting and case.years[sold].year > share.year {
      every at in sold..case.years.size { before[at] == after[at] }
    }
  } by {
    prove every at in sold..case.years.size { before[at] == after[at] } by {
      values.a_reset_forgets(case, share.year, sold, at)
    }
  }
}

// A year with no decision adds nothing, and one with a decision takes nothing away.
proof fn a_year_only_adds(case: Case, position: Int, part: SavingPart) {
  require can_be_carried(case), 0 <= position < case.years.size

  spec year = case.appeal.year + position
  claim cents_before(case, year, part) <= cents_through(case, year, part)
  claim if position > 0 and case.years[position].decision is none {
    cents_before(case, year, part) == cents_through(case, year, part)
  }

  if position == 0 {
    prove every at in 0..case.years.size { 0 <= cents_in_year(case, year, part, at) } by {
      values.a_year_only_lowers(case, position, at)
    }
  } else {
    prove every at in 0..case.years.size {
      cents_in_year(case, year - 1, part, at) <= cents_in_year(case, year, part, at)
        and if case.years[position].decision is none {
          cents_in_year(case, year - 1, part, at) == cents_in_year(case, year, part, at)
        }
    } by {
      values.a_year_only_lowers(case, position, at)
    }
  }
}

proof fn only_a_decision_changes_values(case: Case, position: Int) {
  require can_be_carried(case), 0 <= position < case.years.size

  spec year = case.appeal.year + position
  claim values_before(case, year + 1) == values_through(case, year)
  claim if position > 0 and case.years[position].decision is none {
    values_before(case, year) == values_through(case, year)
  }

  if position > 0 and case.years[position].decision is none {
    prove every at in 0..case.years.size {
      value_before(case, year, at) == corrected_at(case, year, at)
    } by {
      values.a_year_only_lowers(case, position, at)
    }
  }
}

// The values that count the decisions up to `through` give the total that counts them.
proof fn values_give_the_total(
  case: Case,
  through: Int,
  original: [Dollars],
  corrected: [Dollars],
) {
  require can_be_carried(case), case.years.size == original.size == corrected.size
  require every at in 0..case.years.size {
    original[at] == original_at(case, at) and corrected[at] == corrected_at(case, through, at)
  }

  claim every at in 0..case.years.size { corrected[at] <= original[at] }
  claim every part: SavingPart {
    cents_between(case, original, corrected, part) == cents_through(case, through, part)
  }

  prove every at in 0..case.years.size { corrected[at] <= original[at] } by {
    values.decisions_only_lower(case, through, at)
  }
}
