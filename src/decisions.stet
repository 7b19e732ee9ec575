// Works out what each decision is worth: what it adds to the earlier ones, with the later ones left
// out. The appeal is the first decision.
part shares

import ./amounts { Year }
import ./benefits { Benefit }
import ./bills { Saving }
import ./cases { Case, Levy, TaxYear, can_be_carried }
import ./sums {
  SavingPart, TooLarge, cents_of, could_come_from, has_no_debt, levies_that_always_fit, levy_count,
}
import ./values { Values, value_through }

pub data DecisionShare {
  year: Year,
  saving: Saving,
  benefit: Benefit,  // of the gap between the taxable values without this decision and with it
}

// Returns the appeal's share and then each later decision's, for a case that has been checked.
pub fn find_shares(case: Case) -> List<DecisionShare> {
  proved require can_be_carried(case)

  claim never panics
  claim if levy_count(case.years) <= levies_that_always_fit { succeeds }
  claim if succeeds { are_shares_for(case, case.years, result) }
  claim if succeeds {
    every share in result {
      has_no_debt(share.saving) and ends_by_next_reset(case, share)
    }
  }

  claim if succeeds {
    every part: SavingPart {
      result.sum(share => cents_of(part, share.saving))
        == cents_through(case, case.appeal.year + case.years.size - 1, part)
    }
  }

  prove every part: SavingPart { cents_through(case, case.appeal.year - 1, part) == 0 } by {
    no_decision_saves_nothing(case, part)
  }

  var shares = List<DecisionShare>(), earlier = Saving {}
  for at, facts in case.years {
    invariant has_no_debt(earlier) and every share in shares { has_no_debt(share.saving) }
    invariant every share in shares { ends_by_next_reset(case, share) }
    invariant are_shares_for(case, case.years[..at], shares)
    invariant every part: SavingPart {
      cents_of(part, earlier) == cents_through(case, case.appeal.year + at - 1, part)
        and cents_of(part, earlier) == shares.sum(share => cents_of(part, share.saving))
    }

    proof a_year_only_adds(case, at, :refund)
    proof a_year_only_adds(case, at, :unpaid)
    proof a_year_only_adds(case, at, :too_old)
    if at > 0 and facts.decision is none { continue }

    total = saving_through(case, facts.year)
    benefit = added_benefit(case, facts.year)
    share = DecisionShare { year: facts.year, saving: total.minus(earlier), benefit }
    proof resets_end_a_share(case, share)
    shares.push(share)
    earlier = total
  }

  shares
}

// The case's total, if it had no decision after the year `through`. This runs for each decision, so
// it builds no bills.
fn saving_through(case: Case, through: Year) -> Saving {
  proved require can_be_carried(case)

  claim never panics
  claim if levy_count(case.years) <= levies_that_always_fit { succeeds }
  claim if succeeds { has_no_debt(result) }
  claim if succeeds {
    every part: SavingPart { cents_of(part, result) == cents_through(case, through, part) }
  }

  history = values.carry_through(case, through)
  proof values.carried_history_is_unique(case, through, history)

  var total = Saving {}
  for at, facts in case.years {
    invariant could_come_from(total, levy_count(case.years[..at]))

    is_refundable = case.is_refundable(facts.year)
    spec before = total
    for position, levy in facts.levies {
      invariant could_come_from(total, levy_count(case.years[..at]) + position)
      invariant every part: SavingPart {
        cents_of(part, total)
          == cents_of(part, before) + cents_on(
            facts.levies[..position],
            history[at].original,
            history[at].corrected,
            is_refundable,
            part,
          )
      }

      saving = bills.saving_on(levy, history[at], is_refundable)
      total = total.plus(saving) else fail TooLarge {}
    }
  }

  total
}

fn added_benefit(case: Case, year: Year) -> Benefit {
  proved require can_be_carried(case)

  claim benefits.describes(result, case.years, values_around(case, year), year)

  before = values.carry_through(case, year - 1)
  after = values.carry_through(case, year)
  proof values.carried_history_is_unique(case, year - 1, before)
  proof values.carried_history_is_unique(case, year, after)

  compared = List.filled_by(case.years.size, at => Values {
    original: before[at].corrected,
    corrected: after[at].corrected,
  })

  benefits.find_benefit(case.years, compared, through: year)
}
