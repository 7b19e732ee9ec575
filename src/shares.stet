// The terms in which the decisions' shares are claimed, and the lemmas about them.
part of decisions

// There's a share for the appeal and for each later decision, in order, and each is what it adds.
pub spec fn are_shares_for(case: Case, years: [TaxYear], shares: [DecisionShare]) -> Bool {
  decided = years.filter(facts => facts.year == case.appeal.year or facts.decision is not none)
  shares.map(share => share.year) == decided.map(facts => facts.year) and every share in shares {
    is_added_saving(case, share) and is_added_benefit(case, share)
  }
}

pub spec fn is_added_saving(case: Case, share: DecisionShare) -> Bool {
  every part: SavingPart {
    cents_of(part, share.saving)
      == cents_through(case, share.year, part) - cents_through(case, share.year - 1, part)
  }
}

pub spec fn is_added_benefit(case: Case, share: DecisionShare) -> Bool {
  benefits.describes(share.benefit, case.years, values_around(case, share.year), share.year)
}

// Each year's taxable value without the decision of `year` and with it, and without any later one.
pub spec fn values_around(case: Case, year: Int) -> [Values] {
  range_list(0, case.years.size).map(at => Values {
    original: value_through(case, year - 1, at),
    corrected: value_through(case, year, at),
  })
}

// One part of the case's total, if it had no decision after the year `through`.
pub spec fn cents_through(case: Case, through: Int, part: SavingPart) -> Int {
  range_list(0, case.years.size).sum(at => cents_in_year(case, through, part, at))
}

pub spec fn cents_in_year(case: Case, through: Int, part: SavingPart, at: Int) -> Int {
  facts = case.years.get(at) else return 0
  original = value_through(case, case.appeal.year - 1, at)
  corrected = value_through(case, through, at)
  is_refundable = case.appeal.claim_year - facts.year <= case.rules.refund_years
  cents_on(facts.levies, original, corrected, is_refundable, part)
}

pub spec fn cents_on(
  levies: [Levy],
  original: Int,
  corrected: Int,
  is_refundable: Bool,
  part: SavingPart,
) -> Int {
  levies.sum(levy => cents_saved(levy, original, corrected, is_refundable, part))
}

pub spec fn cents_saved(
  levy: Levy,
  original: Int,
  corrected: Int,
  is_refundable: Bool,
  part: SavingPart,
) -> Int {
  (billed, owed) = (bills.cents_due(original, levy), bills.cents_due(corrected, levy))
  overpaid = max(min(levy.paid.units, billed) - owed, 0)
  match part {
    :refund => if is_refundable { overpaid } else { 0 }
    :unpaid => if is_refundable { billed - owed - overpaid } else { 0 }
    :too_old => if is_refundable { 0 } else { billed - owed }
  }
}

// No decision's benefit lasts into the year of a later resetting sale.
pub spec fn ends_by_next_reset(case: Case, share: DecisionShare) -> Bool {
  every facts in case.years {
    if facts.sale == :resetting and facts.year > share.year {
      match share.benefit {
        :never_began => true
        :ends(ending) => ending.year <= facts.year
        :continues(_) => false
      }
    }
  }
}

proof fn resets_end_a_share(case: Case, share: DecisionShare) {
  require can_be_carried(case), share.year >= case.appeal.year, is_added_benefit(case, share)

  claim ends_by_next_reset(case, share)

  history = values_around(case, share.year)
  prove every sold in 1..case.years.size {
    if case.years[sold].sale == :resetting and case.years[sold].year > share.year {
      every at in sold..case.years.size { values.gap_of(history[at]) == 0 }
    }
  } by {
    prove every at in sold..case.years.size { values.gap_of(history[at]) == 0 } by {
      values.a_reset_forgets(case, share.year, sold, at)
    }
  }
}

// A year with no decision adds nothing, and one with a decision takes nothing away.
proof fn a_year_only_adds(case: Case, position: Int, part: SavingPart) {
  require can_be_carried(case), 0 <= position < case.years.size

  spec year = case.appeal.year + position
  claim cents_through(case, year - 1, part) <= cents_through(case, year, part)
  claim if position > 0 and case.years[position].decision is none {
    cents_through(case, year - 1, part) == cents_through(case, year, part)
  }

  prove every at in 0..case.years.size {
    cents_in_year(case, year - 1, part, at) <= cents_in_year(case, year, part, at)
      and if position > 0 and case.years[position].decision is none {
        cents_in_year(case, year - 1, part, at) == cents_in_year(case, year, part, at)
      }
  } by {
    values.a_year_only_lowers(case, position, at)
  }
}

proof fn no_decision_saves_nothing(case: Case, part: SavingPart) {
  claim cents_through(case, case.appeal.year - 1, part) == 0

  prove every at in 0..case.years.size { cents_in_year(case, case.appeal.year - 1, part, at) == 0 }
}
