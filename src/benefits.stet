// Finds when an appeal's benefit runs out. The benefit is the gap between the original and the
// corrected taxable value, whether or not a year's tax can still be refunded.
import json { Json }
import ./amounts { Dollars, Year }
import ./cases { TaxYear }

pub type Benefit =
  | never_began  // no year has a gap
  | ends(Ending)
  | continues(Standing)

pub Benefit is Json { tag = :member("status") }

// `year` is the one after the last that has a gap.
pub data Ending { year: Year, cause: Cause }

pub type Cause =
  | sale          // a sale reset both values
  | market_value  // the corrected value reached the market value
  | rounding      // prices fell, and shrank the gap to less than a dollar

// The gap, in dollars of taxable value, in the last year that was given.
pub data Standing { year: Year, gap: Int }

// `before` and `after` have each year's taxable value without what was won, and with it. The market
// values of decisions after the year `through` are left out, as they are from `after`.
pub fn find_benefit(
  years: [TaxYear],
  before: [Dollars],
  after: [Dollars],
  through: Year,
) -> Benefit {
  require not years.is_empty(), years.size == before.size == after.size

  claim describes(result, years, before, after, through)

  // A later decision can open a gap again, so only the last one counts.
  gaps = List.filled_by(years.size, at => before[at] - after[at])
  last = gaps.find_last_where(gap => gap != 0) else return :never_began
  if last == years.size - 1 {
    return :continues(Standing { year: years[last].year, gap: gaps[last] })
  }

  closed = last + 1
  cause = cause_of_ending(years[closed], after[closed], through)
  :ends(Ending { year: years[closed].year, cause })
}

// Says that a Benefit names the year after the last with a gap, and its cause, or else why there's
// no such year.
pub spec fn describes(
  benefit: Benefit,
  years: [TaxYear],
  before: [Int],
  after: [Int],
  through: Int,
) -> Bool {
  years.size == before.size == after.size and match benefit {
    :never_began => every at in 0..years.size { before[at] == after[at] }
    :ends(ending) => any at in 1..years.size {
      years[at].year == ending.year
        and before[at - 1] != after[at - 1]
        and is_cause(ending.cause, years[at], after[at], through)
        and every later in at..years.size { before[later] == after[later] }
    }
    :continues(standing) => standing.year == years[years.size - 1].year
      and standing.gap == before[years.size - 1] - after[years.size - 1]
      and standing.gap != 0
  }
}

// Exactly one cause fits a year in which both values are `met`.
pub spec fn is_cause(cause: Cause, facts: TaxYear, met: Int, through: Int) -> Bool {
  market_value = if facts.year <= through and facts.decision is some(won) {
    won.corrected_market_value
  } else {
    facts.market_value
  }

  match cause {
    :sale => facts.sale == :resetting
    :market_value => facts.sale != :resetting and met == market_value
    :rounding => facts.sale != :resetting and met != market_value
  }
}

fn cause_of_ending(facts: TaxYear, met: Dollars, through: Year) -> Cause {
  if facts.resets() { return :sale }
  if met == facts.market_value_through(through) { :market_value } else { :rounding }
}
