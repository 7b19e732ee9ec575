// The terms in which the decisions' shares are claimed.
part of decisions

// There's a share for the appeal and for each later decision, in order, and each is what it adds.
pub spec fn are_shares_for(case: Case, years: [TaxYear], shares: [DecisionShare]) -> Bool {
  decided = years.filter(facts => facts.year == case.appeal.year or facts.decision is not none)
  shares.map(share => share.year) == decided.map(facts => facts.year) and every share in shares {
    is_added_saving(case, share) and is_added_benefit(case, share)
  }
}

pub spec fn is_added_saving(case: Case, share: DecisionShare) -> Bool {
  every part: SavingPart {
    cents_of(part, share.saving)
      == cents_through(case, share.year, part) - cents_before(case, share.year, part)
  }
}

pub spec fn is_added_benefit(case: Case, share: DecisionShare) -> Bool {
  (before, after) = (values_before(case, share.year), values_through(case, share.year))
  benefits.describes(share.benefit, case.years, before, after, share.year)
}

// Each year's taxable value, with just the decisions from before `year`.
pub spec fn values_before(case: Case, year: Int) -> [Int] {
  range_list(0, case.years.size).map(at => value_before(case, year, at))
}

// The same, with the decision of `year` too.
pub spec fn values_through(case: Case, year: Int) -> [Int] {
  range_list(0, case.years.size).map(at => corrected_at(case, year, at))
}

// One part of the case's total, with just the decisions from before `year`. There are none before
// the appeal.
pub spec fn cents_before(case: Case, year: Int, part: SavingPart) -> Int {
  if year == case.appeal.year { 0 } else { cents_through(case, year - 1, part) }
}

// One part of the case's total, if it had no decision after the year `through`.
pub spec fn cents_through(case: Case, through: Int, part: SavingPart) -> Int {
  range_list(0, case.years.size).sum(at => cents_in_year(case, through, part, at))
}

pub spec fn cents_in_year(case: Case, through: Int, part: SavingPart, at: Int) -> Int {
  facts = case.years.get(at) else return 0
  original = original_at(case, at)
  corrected = corrected_at(case, through, at)
  is_refundable = case.appeal.claim_year - facts.year <= case.rules.refund_years
  cents_on(facts.levies, original, corrected, is_refundable, part)
}

// The same total, for any taxable values.
spec fn cents_between(
  case: Case,
  original: [Dollars],
  corrected: [Dollars],
  part: SavingPart,
) -> Int {
  range_list(0, case.years.size).sum(
    at => cents_on(
      case.years[at].levies,
      original.get(at) else 0,
      corrected.get(at) else 0,
      case.appeal.claim_year - case.years[at].year <= case.rules.refund_years,
      part,
    )
  )
}

pub spec fn cents_on(
  levies: [Levy],
  original: Int,
  corrected: Int,
  is_refundable: Bool,
  part: SavingPart,
) -> Int {
  levies.sum(levy => cents_saved(levy, original, corrected, is_refundable, part))
}

pub spec fn cents_saved(
  levy: Levy,
  original: Int,
  corrected: Int,
  is_refundable: Bool,
  part: SavingPart,
) -> Int {
  (billed, owed) = (bills.cents_due(original, levy), bills.cents_due(corrected, levy))
  overpaid = max(min(levy.paid.units, billed) - owed, 0)
  match part {
    :refund => if is_refundable { overpaid } else { 0 }
    :unpaid => if is_refundable { billed - owed - overpaid } else { 0 }
    :too_old => if is_refundable { 0 } else { billed - owed }
  }
}

// No decision's benefit lasts into the year of a later resetting sale.
pub spec fn ends_by_next_reset(case: Case, share: DecisionShare) -> Bool {
  every facts in case.years {
    if facts.sale == :resetting and facts.year > share.year {
      match share.benefit {
        :never_began => true
        :ends(ending) => ending.year <= facts.year
        :continues(_) => false
      }
    }
  }
}
