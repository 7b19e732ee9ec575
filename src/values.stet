// Carries taxable value from year to year, both as it was assessed and as the decisions correct it.
part value_rules, proofs/carrying

import ./amounts { Change, Dollars, Year, whole_percent }
import ./cases { Appeal, Case, Decision, Rules, TaxYear, can_be_carried, has_problem, is_sound }
import ./problems { Problem }

// One year's taxable value, before exemptions: without the decisions, and with them.
pub data Values { original: Dollars, corrected: Dollars }

pub fn Values.gap(self) -> Int { @original - @corrected }

// Returns the values for each of the case's years, or fails with a Problem. It doesn't ask
// which years can be refunded, since the old ones pass their values forward too.
pub fn carry_forward(case: Case) -> List<Values> {
  claim succeeds == is_sound(case)
  claim if fails Problem(problem) { has_problem(case, problem) }
  claim if succeeds { result.size == case.years.size and is_carried(case, result) }

  case.check()
  original = original_values(case)
  corrected = corrected_values(case, through: case.last_year())
  List.filled_by(case.years.size, at => Values { original: original[at], corrected: corrected[at] })
}

// Returns each year's taxable value as it stood on the roll, for a case that has been checked.
pub fn original_values(case: Case) -> List<Dollars> {
  proved require can_be_carried(case)

  claim result.size == case.years.size
  claim every at in 0..result.size { result[at] == original_at(case, at) }

  var values: List<Dollars> = [case.appeal.original_taxable_value]
  for at in 1..case.years.size {
    values.push(next_value(case.rules, values[at - 1], case.years[at]))
  }

  values
}

// The same, once it's corrected by the appeal, by its freeze, and by the later decisions up to the
// year `through`.
pub fn corrected_values(case: Case, through: Year) -> List<Dollars> {
  proved require can_be_carried(case)

  claim result.size == case.years.size
  claim every at in 0..result.size { result[at] == corrected_at(case, through, at) }

  frozen = frozen_years(case)
  var values: List<Dollars> = [appealed_value(case.appeal)]
  for at in 1..case.years.size {
    facts = case.years[at]
    previous = values[at - 1]
    usual = next_value(case.rules, previous, facts)
    held = if at <= frozen { min(usual, previous + facts.additions) } else { usual }
    values.push(lowered(held, facts.decision_through(through)))
  }

  values
}

// The roll's value already has that year's cap, additions and reset in it. So unless the decision
// sets a taxable value, the appeal only lowers the ceiling.
fn appealed_value(appeal: Appeal) -> Dollars {
  appeal.corrected_taxable_value
    else min(appeal.original_taxable_value, appeal.corrected_market_value)
}

// A later decision never raises the value, even if it sets a higher one.
fn lowered(value: Dollars, decision: Decision?) -> Dollars {
  won = decision else return value
  under_market = min(value, won.corrected_market_value)
  min(under_market, won.corrected_taxable_value else under_market)
}

// How many years after the appeal's are frozen, which may be more than the case has. No correction
// carries past a reset, so one ends the freeze for good.
fn frozen_years(case: Case) -> Int {
  require not case.years.is_empty()

  claim every at: Int { (at <= result) == freeze_reaches(case, at) }

  agreed = case.appeal.freeze_years
  before_reset = case.years[1..].find_where(facts => facts.resets()) else return agreed
  min(agreed, before_reset)
}

// Says whether the freeze covers the year after the last that's given, so far as the case shows.
pub fn is_freeze_running(case: Case) -> Bool {
  require not case.years.is_empty()

  claim result == freeze_reaches(case, case.years.size)

  case.years.size <= frozen_years(case)
}

// Returns this year's taxable value, given last year's, before any decision.
pub fn next_value(rules: Rules, previous: Dollars, facts: TaxYear) -> Dollars {
  claim follows(rules, previous, facts, facts.market_value, result)

  if facts.resets() { return facts.market_value }
  min(capped_value(rules, previous, facts), facts.market_value)
}

// The most that the cap allows. Additions go on after the rise, so they come in at their full
// value, and are capped from the next year. Rounding up could break the cap, so this rounds down.
fn capped_value(rules: Rules, previous: Dollars, facts: TaxYear) -> Int {
  previous * (whole_percent + allowed_rise(rules, facts).units) / whole_percent + facts.additions
}

fn allowed_rise(rules: Rules, facts: TaxYear) -> Change {
  min(rules.cap_percent, facts.inflation_percent else rules.cap_percent)
}
