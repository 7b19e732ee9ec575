// Finds when an appeal's benefit runs out. The benefit is the gap between the original and the
// corrected taxable value, whether or not a year's tax can still be refunded.
import json { Json }
import ./amounts { Year }
import ./cases { TaxYear }
import ./values { Values, gap_of }

pub type Benefit =
  | never_began  // the appeal left its own year's taxable value as it was
  | ends(Ending)
  | continues(Standing)

pub Benefit is Json { tag = :member("status") }

// `year` is the first one with no benefit.
pub data Ending { year: Year, cause: Cause }

pub type Cause =
  | sale          // a sale reset both values
  | market_value  // the corrected value reached the market value
  | rounding      // prices fell, and shrank the gap to less than a dollar

// The gap, in dollars of taxable value, in the last year that was given.
pub data Standing { year: Year, gap: Int }

pub fn find_benefit(years: [TaxYear], history: [Values]) -> Benefit {
  require 1 <= history.size == years.size

  claim describes(result, years, history)

  closed = history.find_where(each => each.gap() == 0) else {
    last = years.size - 1
    return :continues(Standing { year: years[last].year, gap: history[last].gap() })
  }

  if closed == 0 { return :never_began }
  :ends(Ending { year: years[closed].year, cause: cause_of_ending(years[closed], history[closed]) })
}

// Says that a Benefit names the first year with no gap and its cause, or else that there's no such
// year.
pub spec fn describes(benefit: Benefit, years: [TaxYear], history: [Values]) -> Bool {
  match benefit {
    :never_began => gap_of(history[0]) == 0
    :ends(ending) => any at in 1..history.size {
      years[at].year == ending.year
        and gap_of(history[at]) == 0
        and is_cause(ending.cause, years[at], history[at])
        and every earlier in 0..at { gap_of(history[earlier]) != 0 }
    }
    :continues(standing) => standing.year == years[years.size - 1].year
      and standing.gap == gap_of(history[history.size - 1])
      and every each in history { gap_of(each) != 0 }
  }
}

// Exactly one cause fits a year in which the two values are equal.
pub spec fn is_cause(cause: Cause, facts: TaxYear, met: Values) -> Bool {
  match cause {
    :sale => facts.sale == :resetting
    :market_value => facts.sale != :resetting and met.corrected == facts.market_value
    :rounding => facts.sale != :resetting and met.corrected != facts.market_value
  }
}

fn cause_of_ending(facts: TaxYear, met: Values) -> Cause {
  if facts.resets() { return :sale }
  if met.corrected == facts.market_value { :market_value } else { :rounding }
}
