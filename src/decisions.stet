// Works out what each decision is worth: what it adds to the earlier ones, with the later ones left
// out. The appeal is the first decision.
import ./amounts { Year }
import ./benefits { Benefit }
import ./bills { Saving }
import ./cases { Case, can_be_carried }
import ./reports { TooLarge, could_come_from, has_no_debt, levies_that_always_fit, levy_count }
import ./values { Values }

pub data DecisionShare {
  year: Year,
  saving: Saving,
  benefit: Benefit,  // of the gap between the taxable values without this decision and with it
}

// Returns the appeal's share and then each later decision's, for a case that has been checked.
pub fn find_shares(case: Case) -> List<DecisionShare> {
  proved require can_be_carried(case)

  claim never panics
  claim if levy_count(case.years) <= levies_that_always_fit { succeeds }

  var shares = List<DecisionShare>(), earlier = Saving {}
  for at, facts in case.years {
    invariant has_no_debt(earlier)

    if at > 0 and facts.decision is none { continue }

    total = saving_through(case, facts.year)
    benefit = added_benefit(case, facts.year)
    shares.push(DecisionShare { year: facts.year, saving: total.minus(earlier), benefit })
    earlier = total
  }

  shares
}

// The case's total, if it had no decision after the year `through`. This runs for each decision, so
// it builds no bills.
fn saving_through(case: Case, through: Year) -> Saving {
  proved require can_be_carried(case)

  claim never panics
  claim if levy_count(case.years) <= levies_that_always_fit { succeeds }
  claim if succeeds { has_no_debt(result) }

  history = values.carry_through(case, through)
  proof values.carried_history_is_safe(case, through, history)

  var total = Saving {}
  for at, facts in case.years {
    invariant could_come_from(total, levy_count(case.years[..at]))

    is_refundable = case.is_refundable(facts.year)
    for position, levy in facts.levies {
      invariant could_come_from(total, levy_count(case.years[..at]) + position)

      saving = bills.saving_on(levy, history[at], is_refundable)
      total = total.plus(saving) else fail TooLarge {}
    }
  }

  total
}

fn added_benefit(case: Case, year: Year) -> Benefit {
  proved require can_be_carried(case)

  before = values.carry_through(case, year - 1)
  after = values.carry_through(case, year)
  compared = List.filled_by(case.years.size, at => Values {
    original: before[at].corrected,
    corrected: after[at].corrected,
  })

  benefits.find_benefit(case.years, compared, through: year)
}
