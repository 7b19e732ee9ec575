// The terms in which taxable values are claimed. They state the rules again, apart from the code
// that they check.
part of values

// Claims use this, so that a slip in Values.gap can't change them too.
pub spec fn gap_of(values: Values) -> Int { values.original - values.corrected }

// Says that a history starts with what the appeal decided, and then follows the rules each year,
// with all of the case's decisions.
pub spec fn is_carried(case: Case, history: [Values]) -> Bool {
  1 <= history.size <= case.years.size
    and history[0].original == case.appeal.original_taxable_value
    and history[0].corrected == first_value(case.appeal)
    and every at in 1..history.size {
      facts = case.years[at]
      (last, this) = (history[at - 1], history[at])
      ceiling = ceiling_at(case, final_year(case), at, last.corrected)
      follows(case.rules, last.original, facts, facts.market_value, this.original)
        and follows(case.rules, last.corrected, facts, ceiling, this.corrected)
    }
}

// Through this year, no decision is left out.
pub spec fn final_year(case: Case) -> Int { case.appeal.year + case.years.size - 1 }

pub spec fn first_value(appeal: Appeal) -> Int {
  appeal.corrected_taxable_value
    else min(appeal.original_taxable_value, appeal.corrected_market_value)
}

// Says that a value is the ceiling after a reset, and otherwise is the highest that neither breaks
// the cap nor passes the ceiling. That's the market value, unless a decision or the freeze lowers
// it.
pub spec fn follows(rules: Rules, previous: Int, facts: TaxYear, ceiling: Int, value: Int) -> Bool {
  if facts.sale == :resetting { return value == ceiling }
  value <= ceiling
    and is_within_cap(rules, previous, facts, value)
    and (value == ceiling or not is_within_cap(rules, previous, facts, value + 1))
}

// Says that a value, without this year's additions, has risen by no more than the cap, and by no
// more than inflation where that's given.
pub spec fn is_within_cap(rules: Rules, previous: Int, facts: TaxYear, value: Int) -> Bool {
  rise = value - facts.additions - previous
  rise * 1_000_000 <= previous * rules.cap_percent.units
    and if facts.inflation_percent is some(rate) { rise * 1_000_000 <= previous * rate.units }
}

// Says that the freeze hasn't ended by the year at `at`, either by its length or by a resetting
// sale.
pub spec fn freeze_reaches(case: Case, at: Int) -> Bool {
  at <= case.appeal.freeze_years and every sold in 1..case.years.size {
    if sold <= at { case.years[sold].sale != :resetting }
  }
}

// The most that the corrected value may be in the later year at `at`, if last year's was
// `previous`.
pub spec fn ceiling_at(case: Case, through: Int, at: Int, previous: Int) -> Int {
  facts = case.years.get(at) else return 0
  ceiling = ceiling_of(facts, through)
  if freeze_reaches(case, at) { min(ceiling, previous + facts.additions) } else { ceiling }
}

// The same, apart from the freeze: the year's market value, and whatever is decided.
pub spec fn ceiling_of(facts: TaxYear, through: Int) -> Int {
  if facts.year > through { return facts.market_value }
  won = facts.decision else return facts.market_value
  decided = min(won.corrected_market_value, won.corrected_taxable_value else facts.market_value)
  min(facts.market_value, decided)
}

// Says that no year from the one at `first` to the one at `last` has a decision.
pub spec fn has_no_decision(years: [TaxYear], first: Int, last: Int) -> Bool {
  every at in 0..years.size {
    if first <= at <= last { years[at].decision is none }
  }
}

// The original value in the year at `at`.
pub spec fn original_at(case: Case, at: Int) -> Int {
  claim 0 <= result <= 1_000_000_000_000

  if not (0 < at < case.years.size) { return case.appeal.original_taxable_value }
  facts = case.years[at]
  highest_value(case.rules, original_at(case, at - 1), facts, facts.market_value)
}

// The corrected value in the year at `at`, if the case had no later decision after the year
// `through`.
pub spec fn corrected_at(case: Case, through: Int, at: Int) -> Int {
  claim 0 <= result <= 1_000_000_000_000

  if not (0 < at < case.years.size) { return first_value(case.appeal) }
  previous = corrected_at(case, through, at - 1)
  highest_value(case.rules, previous, case.years[at], ceiling_at(case, through, at, previous))
}

// The value in the year at `at`, with just the decisions from before `year`. There are none before
// the appeal.
pub spec fn value_before(case: Case, year: Int, at: Int) -> Int {
  if year == case.appeal.year { original_at(case, at) } else { corrected_at(case, year - 1, at) }
}

pub spec fn highest_value(rules: Rules, previous: Int, facts: TaxYear, ceiling: Int) -> Int {
  claim if previous >= 0 and ceiling >= 0 { 0 <= result <= ceiling }
  claim if previous >= 0 { follows(rules, previous, facts, ceiling, result) }

  if facts.sale == :resetting { return ceiling }
  rate = min(rules.cap_percent.units, (facts.inflation_percent else rules.cap_percent).units)
  min(previous * (1_000_000 + rate) / 1_000_000 + facts.additions, ceiling)
}
