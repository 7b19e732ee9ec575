// Finds when an appeal's benefit runs out. The benefit is the gap between the original and the
// corrected taxable value, whether or not a year's tax can still be refunded.
import json { Json }
import ./amounts { Year }
import ./cases { TaxYear }
import ./values { Values, gap_of }

pub type Benefit =
  | never_began  // no year has a gap
  | ends(Ending)
  | continues(Standing)

pub Benefit is Json { tag = :member("status") }

// `year` is the one after the last that has a gap.
pub data Ending { year: Year, cause: Cause }

pub type Cause =
  | sale          // a sale reset both values
  | market_value  // the corrected value reached the market value
  | rounding      // prices fell, and shrank the gap to less than a dollar

// The gap, in dollars of taxable value, in the last year that was given.
pub data Standing { year: Year, gap: Int }

// The market values of decisions after the year `through` are left out, as they are from `history`.
pub fn find_benefit(years: [TaxYear], history: [Values], through: Year) -> Benefit {
  require 1 <= history.size == years.size

  claim describes(result, years, history, through)

  // A later decision can open a gap again, so only the last one counts.
  last = history.find_last_where(each => each.gap() != 0) else return :never_began
  if last == years.size - 1 {
    return :continues(Standing { year: years[last].year, gap: history[last].gap() })
  }

  closed = last + 1
  cause = cause_of_ending(years[closed], history[closed], through)
  :ends(Ending { year: years[closed].year, cause })
}

// Says that a Benefit names the year after the last with a gap, and its cause, or else why there's
// no such year.
pub spec fn describes(benefit: Benefit, years: [TaxYear], history: [Values], through: Int) -> Bool {
  match benefit {
    :never_began => every each in history { gap_of(each) == 0 }
    :ends(ending) => any at in 1..history.size {
      years[at].year == ending.year
        and gap_of(history[at - 1]) != 0
        and is_cause(ending.cause, years[at], history[at], through)
        and every later in at..history.size { gap_of(history[later]) == 0 }
    }
    :continues(standing) => standing.year == years[years.size - 1].year
      and standing.gap == gap_of(history[history.size - 1])
      and standing.gap != 0
  }
}

// Exactly one cause fits a year in which the two values are equal.
pub spec fn is_cause(cause: Cause, facts: TaxYear, met: Values, through: Int) -> Bool {
  market_value = if facts.year <= through and facts.decision is some(won) {
    won.corrected_market_value
  } else {
    facts.market_value
  }

  match cause {
    :sale => facts.sale == :resetting
    :market_value => facts.sale != :resetting and met.corrected == market_value
    :rounding => facts.sale != :resetting and met.corrected != market_value
  }
}

fn cause_of_ending(facts: TaxYear, met: Values, through: Year) -> Cause {
  if facts.resets() { return :sale }
  if met.corrected == facts.market_value_through(through) { :market_value } else { :rounding }
}
