// Works out what each decision is worth: what it adds to the earlier ones, with the later ones left
// out. The appeal is the first decision.
import ./amounts { Year }
import ./benefits { Benefit }
import ./bills { Saving }
import ./cases { Case }
import ./reports { TooLarge }
import ./values { Values }

pub data DecisionShare {
  year: Year,
  saving: Saving,
  benefit: Benefit,  // of the gap between the taxable values without this decision and with it
}

// Returns the appeal's share and then each later decision's, for a case that has been checked.
pub fn find_shares(case: Case) -> List<DecisionShare> {
  var shares = List<DecisionShare>(), earlier = Saving {}
  for at, facts in case.years {
    if at > 0 and facts.decision is none { continue }

    total = saving_through(case, facts.year)
    benefit = added_benefit(case, facts.year)
    shares.push(DecisionShare { year: facts.year, saving: total.minus(earlier), benefit })
    earlier = total
  }

  shares
}

// The case's total, if it had no decision after the year `through`. This runs for each decision, so
// it builds no bills.
fn saving_through(case: Case, through: Year) -> Saving {
  history = values.carry_through(case, through)
  var total = Saving {}
  for at, facts in case.years {
    is_refundable = case.is_refundable(facts.year)
    for levy in facts.levies {
      saving = bills.saving_on(levy, history[at], is_refundable)
      total = total.plus(saving) else fail TooLarge {}
    }
  }

  total
}

fn added_benefit(case: Case, year: Year) -> Benefit {
  before = values.carry_through(case, year - 1)
  after = values.carry_through(case, year)
  compared = List.filled_by(case.years.size, at => Values {
    original: before[at].corrected,
    corrected: after[at].corrected,
  })

  benefits.find_benefit(case.years, compared, through: year)
}
