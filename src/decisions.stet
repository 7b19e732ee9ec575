// Works out what each decision is worth: what it adds to the earlier ones, with the later ones left
// out. The appeal is the first decision.
part shares, proofs/sharing

import ./amounts { Dollars, Year }
import ./benefits { Benefit }
import ./bills { Saving }
import ./cases { Case, Levy, TaxYear, can_be_carried }
import ./sums {
  SavingPart, TooLarge, cents_of, could_come_from, has_no_debt, levies_that_always_fit, levy_count,
}
import ./values { Values, corrected_at, final_year, original_at, value_before }

pub data DecisionShare {
  year: Year,
  saving: Saving,
  benefit: Benefit,  // of the gap between the taxable values without this decision and with it
}

// Returns the appeal's share and then each later decision's, for a case that has been checked.
pub fn find_shares(case: Case) -> List<DecisionShare> {
  proved require can_be_carried(case)

  claim never panics
  claim if levy_count(case.years) <= levies_that_always_fit { succeeds }
  claim if succeeds { are_shares_for(case, case.years, result) }
  claim if succeeds {
    every share in result {
      has_no_debt(share.saving) and ends_by_next_reset(case, share)
    }
  }

  claim if succeeds {
    every part: SavingPart {
      result.sum(share => cents_of(part, share.saving))
        == cents_through(case, final_year(case), part)
    }
  }

  original = values.original_values(case)

  // The taxable values and the total, with just the decisions that have their shares so far.
  var before = original, earlier = Saving {}
  var shares = List<DecisionShare>()
  for at, facts in case.years {
    invariant has_no_debt(earlier) and every share in shares { has_no_debt(share.saving) }
    invariant every share in shares { ends_by_next_reset(case, share) }
    invariant are_shares_for(case, case.years[..at], shares)
    invariant before == values_before(case, case.appeal.year + at)
    invariant every part: SavingPart {
      cents_of(part, earlier) == cents_before(case, case.appeal.year + at, part)
        and cents_of(part, earlier) == shares.sum(share => cents_of(part, share.saving))
    }

    proof a_year_only_adds(case, at, :refund)
    proof a_year_only_adds(case, at, :unpaid)
    proof a_year_only_adds(case, at, :too_old)
    proof only_a_decision_changes_values(case, at)
    if at > 0 and facts.decision is none { continue }

    after = values.corrected_values(case, through: facts.year)
    proof values_give_the_total(case, facts.year, original, after)
    total = total_saving(case, original, after)
    benefit = benefits.find_benefit(case.years, before, after, through: facts.year)
    share = DecisionShare { year: facts.year, saving: total.minus(earlier), benefit }
    proof resets_end_a_share(case, share)
    shares.push(share)
    before = after
    earlier = total
  }

  shares
}

// The case's total, if these were its taxable values. This runs for each decision, so it builds no
// bills.
fn total_saving(case: Case, original: [Dollars], corrected: [Dollars]) -> Saving {
  proved require case.years.size == original.size == corrected.size
  proved require every at in 0..case.years.size { corrected[at] <= original[at] }

  claim never panics
  claim if levy_count(case.years) <= levies_that_always_fit { succeeds }
  claim if succeeds { has_no_debt(result) }
  claim if succeeds {
    every part: SavingPart {
      cents_of(part, result) == cents_between(case, original, corrected, part)
    }
  }

  var total = Saving {}
  for at, facts in case.years {
    invariant could_come_from(total, levy_count(case.years[..at]))

    is_refundable = case.is_refundable(facts.year)
    taxable = Values { original: original[at], corrected: corrected[at] }
    spec before = total
    for position, levy in facts.levies {
      invariant could_come_from(total, levy_count(case.years[..at]) + position)
      invariant every part: SavingPart {
        cents_of(part, total)
          == cents_of(part, before)
            + cents_on(facts.levies[..position], original[at], corrected[at], is_refundable, part)
      }

      saving = bills.saving_on(levy, taxable, is_refundable)
      total = total.plus(saving) else fail TooLarge {}
    }
  }

  total
}
