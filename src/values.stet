// Carries taxable value from year to year, both as it was assessed and as the decisions correct it.
import ./amounts { Change, Dollars, Year, whole_percent }
import ./cases {
  Appeal, Case, Decision, Problem, Rules, TaxYear, can_be_carried, has_problem, is_sound,
}

// One year's taxable value, before exemptions: without the decisions, and with them.
pub data Values { original: Dollars, corrected: Dollars }

pub fn Values.gap(self) -> Int { @original - @corrected }

// Claims use this, so that a slip in Values.gap can't change them too.
pub spec fn gap_of(values: Values) -> Int { values.original - values.corrected }

// Returns the values for each of the case's years, or fails with a cases.Problem. It doesn't ask
// which years can be refunded, since the old ones pass their values forward too.
pub fn carry_forward(case: Case) -> List<Values> {
  claim succeeds == is_sound(case)
  claim if fails Problem(problem) { has_problem(case, problem) }
  claim if succeeds { result.size == case.years.size and is_carried(case, result) }

  case.check()
  original = original_values(case)
  corrected = corrected_values(case, through: case.last_year())
  history = List.filled_by(case.years.size, at => Values {
    original: original[at],
    corrected: corrected[at],
  })

  proof plain_values_are_carried(case, history)
  history
}

// Returns each year's taxable value as it stood on the roll, for a case that has been checked.
pub fn original_values(case: Case) -> List<Dollars> {
  proved require can_be_carried(case)

  claim result.size == case.years.size
  claim every at in 0..result.size { result[at] == original_at(case, at) }

  var values: List<Dollars> = [case.appeal.original_taxable_value]
  for at in 1..case.years.size {
    invariant values.size == at and every done in 0..at { values[done] == original_at(case, done) }

    values.push(next_value(case.rules, values[at - 1], case.years[at]))
  }

  values
}

// The same, once it's corrected by the appeal, by its freeze, and by the later decisions up to the
// year `through`.
pub fn corrected_values(case: Case, through: Year) -> List<Dollars> {
  proved require can_be_carried(case)

  claim result.size == case.years.size
  claim every at in 0..result.size { result[at] == corrected_at(case, through, at) }

  frozen = frozen_years(case)
  var values: List<Dollars> = [appealed_value(case.appeal)]
  for at in 1..case.years.size {
    invariant values.size == at
      and every done in 0..at { values[done] == corrected_at(case, through, done) }

    facts = case.years[at]
    previous = values[at - 1]
    usual = next_value(case.rules, previous, facts)
    held = if at <= frozen { min(usual, previous + facts.additions) } else { usual }
    values.push(lowered(held, facts.decision_through(through)))
  }

  values
}

// How many years after the appeal's are frozen, which may be more than the case has. No correction
// carries past a reset, so one ends the freeze for good.
fn frozen_years(case: Case) -> Int {
  require not case.years.is_empty()

  claim every at: Int { (at <= result) == freeze_reaches(case, at) }

  agreed = case.appeal.freeze_years
  before_reset = case.years[1..].find_where(facts => facts.resets()) else return agreed
  min(agreed, before_reset)
}

// Says whether the freeze covers the year after the last that's given, so far as the case shows.
pub fn is_freeze_running(case: Case) -> Bool {
  require not case.years.is_empty()

  claim result == freeze_reaches(case, case.years.size)

  case.years.size <= frozen_years(case)
}

// Says that a history starts with what the appeal decided, and then follows the rules each year,
// with all of the case's decisions.
pub spec fn is_carried(case: Case, history: [Values]) -> Bool {
  1 <= history.size <= case.years.size
    and history[0].original == case.appeal.original_taxable_value
    and history[0].corrected == first_value(case.appeal)
    and every at in 1..history.size {
      facts = case.years[at]
      (last, this) = (history[at - 1], history[at])
      ceiling = ceiling_at(case, final_year(case), at, last.corrected)
      follows(case.rules, last.original, facts, facts.market_value, this.original)
        and follows(case.rules, last.corrected, facts, ceiling, this.corrected)
    }
}

// Through this year, no decision is left out.
pub spec fn final_year(case: Case) -> Int { case.appeal.year + case.years.size - 1 }

pub spec fn first_value(appeal: Appeal) -> Int {
  appeal.corrected_taxable_value
    else min(appeal.original_taxable_value, appeal.corrected_market_value)
}

// Says that the freeze hasn't ended by the year at `at`, either by its length or by a resetting
// sale.
pub spec fn freeze_reaches(case: Case, at: Int) -> Bool {
  at <= case.appeal.freeze_years and every sold in 1..case.years.size {
    if sold <= at { case.years[sold].sale != :resetting }
  }
}

// The most that the corrected value may be in the later year at `at`, if last year's was
// `previous`.
pub spec fn ceiling_at(case: Case, through: Int, at: Int, previous: Int) -> Int {
  facts = case.years.get(at) else return 0
  ceiling = ceiling_of(facts, through)
  if freeze_reaches(case, at) { min(ceiling, previous + facts.additions) } else { ceiling }
}

// The same, apart from the freeze: the year's market value, and whatever is decided.
pub spec fn ceiling_of(facts: TaxYear, through: Int) -> Int {
  if facts.year > through { return facts.market_value }
  won = facts.decision else return facts.market_value
  decided = min(won.corrected_market_value, won.corrected_taxable_value else facts.market_value)
  min(facts.market_value, decided)
}

// What an owner can count on in any history that follows the rules.
pub proof fn carried_history_is_safe(case: Case, history: [Values]) {
  require can_be_carried(case), is_carried(case, history)

  claim every at in 0..history.size {
    history[at].corrected <= history[at].original <= case.years[at].market_value
  }

  // Only a decision or the freeze opens a gap that has closed.
  claim every at in 1..history.size {
    if gap_of(history[at - 1]) == 0 and gap_of(history[at]) != 0 {
      case.years[at].decision is not none or freeze_reaches(case, at)
    }
  }

  claim every sold in 1..history.size {
    every at in sold..history.size {
      if case.years[sold].sale == :resetting and has_no_decision(case.years, sold, at) {
        gap_of(history[at]) == 0
      }
    }
  }

  // By induction on the years: a value that starts no higher than another ends no higher.
  last = history.size - 1
  if last > 0 { carried_history_is_safe(case, history[..last]) }
}

// Says that no year from the one at `first` to the one at `last` has a decision.
pub spec fn has_no_decision(years: [TaxYear], first: Int, last: Int) -> Bool {
  every at in 0..years.size {
    if first <= at <= last { years[at].decision is none }
  }
}

// The original value in the year at `at`.
pub spec fn original_at(case: Case, at: Int) -> Int {
  claim 0 <= result <= 1_000_000_000_000

  if not (0 < at < case.years.size) { return case.appeal.original_taxable_value }
  facts = case.years[at]
  highest_value(case.rules, original_at(case, at - 1), facts, facts.market_value)
}

// The corrected value in the year at `at`, if the case had no later decision after the year
// `through`.
pub spec fn corrected_at(case: Case, through: Int, at: Int) -> Int {
  claim 0 <= result <= 1_000_000_000_000

  if not (0 < at < case.years.size) { return first_value(case.appeal) }
  previous = corrected_at(case, through, at - 1)
  highest_value(case.rules, previous, case.years[at], ceiling_at(case, through, at, previous))
}

// The value in the year at `at`, with just the decisions from before `year`. There are none before
// the appeal.
pub spec fn value_before(case: Case, year: Int, at: Int) -> Int {
  if year == case.appeal.year { original_at(case, at) } else { corrected_at(case, year - 1, at) }
}

pub spec fn highest_value(rules: Rules, previous: Int, facts: TaxYear, ceiling: Int) -> Int {
  claim if previous >= 0 and ceiling >= 0 { 0 <= result <= ceiling }
  claim if previous >= 0 { follows(rules, previous, facts, ceiling, result) }

  if facts.sale == :resetting { return ceiling }
  rate = min(rules.cap_percent.units, (facts.inflation_percent else rules.cap_percent).units)
  min(previous * (1_000_000 + rate) / 1_000_000 + facts.additions, ceiling)
}

// The history that `original_at` and `corrected_at` give follows the rules.
proof fn plain_values_are_carried(case: Case, history: [Values]) {
  require can_be_carried(case), history.size == case.years.size
  require every at in 0..history.size {
    history[at].original == original_at(case, at)
      and history[at].corrected == corrected_at(case, final_year(case), at)
  }

  claim is_carried(case, history)
}

// No other history does.
pub proof fn carried_history_is_unique(case: Case, history: [Values]) {
  require can_be_carried(case), is_carried(case, history)

  claim every at in 0..history.size {
    history[at].original == original_at(case, at)
      and history[at].corrected == corrected_at(case, final_year(case), at)
  }

  last = history.size - 1
  if last > 0 { carried_history_is_unique(case, history[..last]) }
}

// Whichever later decisions are counted, the corrected value is no more than the original.
pub proof fn decisions_only_lower(case: Case, through: Int, at: Int) {
  require can_be_carried(case), 0 <= at < case.years.size

  claim corrected_at(case, through, at) <= original_at(case, at)

  if at > 0 { decisions_only_lower(case, through, at - 1) }
}

// Counting the year at `position` raises no value. It changes none unless that year has a decision,
// and then none before it.
pub proof fn a_year_only_lowers(case: Case, position: Int, at: Int) {
  require can_be_carried(case), 0 <= position < case.years.size, 0 <= at < case.years.size

  spec before = value_before(case, case.appeal.year + position, at)
  spec after = corrected_at(case, case.appeal.year + position, at)
  claim after <= before
  claim if at < position or (position > 0 and case.years[position].decision is none) {
    after == before
  }

  if at > 0 { a_year_only_lowers(case, position, at - 1) }
}

// From a resetting sale on, it makes no difference whether a decision before it is counted.
pub proof fn a_reset_forgets(case: Case, year: Int, sold: Int, at: Int) {
  require can_be_carried(case), 1 <= sold <= at < case.years.size
  require case.years[sold].sale == :resetting, year < case.years[sold].year

  claim value_before(case, year, at) == corrected_at(case, year, at)

  if at > sold { a_reset_forgets(case, year, sold, at - 1) }
}

// The roll's value already has that year's cap, additions and reset in it. So unless the decision
// sets a taxable value, the appeal only lowers the ceiling.
fn appealed_value(appeal: Appeal) -> Dollars {
  appeal.corrected_taxable_value
    else min(appeal.original_taxable_value, appeal.corrected_market_value)
}

// A later decision never raises the value, even if it sets a higher one.
fn lowered(value: Dollars, decision: Decision?) -> Dollars {
  won = decision else return value
  under_market = min(value, won.corrected_market_value)
  min(under_market, won.corrected_taxable_value else under_market)
}

// Returns this year's taxable value, given last year's, before any decision.
pub fn next_value(rules: Rules, previous: Dollars, facts: TaxYear) -> Dollars {
  claim follows(rules, previous, facts, facts.market_value, result)

  if facts.resets() { return facts.market_value }
  min(capped_value(rules, previous, facts), facts.market_value)
}

// Says that a value is the ceiling after a reset, and otherwise is the highest that neither breaks
// the cap nor passes the ceiling. That's the market value, unless a decision or the freeze lowers
// it.
pub spec fn follows(rules: Rules, previous: Int, facts: TaxYear, ceiling: Int, value: Int) -> Bool {
  if facts.sale == :resetting { return value == ceiling }
  value <= ceiling
    and is_within_cap(rules, previous, facts, value)
    and (value == ceiling or not is_within_cap(rules, previous, facts, value + 1))
}

// Says that a value, without this year's additions, has risen by no more than the cap, and by no
// more than inflation where that's given.
pub spec fn is_within_cap(rules: Rules, previous: Int, facts: TaxYear, value: Int) -> Bool {
  rise = value - facts.additions - previous
  rise * 1_000_000 <= previous * rules.cap_percent.units
    and if facts.inflation_percent is some(rate) { rise * 1_000_000 <= previous * rate.units }
}

// The most that the cap allows. Additions go on after the rise, so they come in at their full
// value, and are capped from the next year. Rounding up could break the cap, so this rounds down.
fn capped_value(rules: Rules, previous: Dollars, facts: TaxYear) -> Int {
  previous * (whole_percent + allowed_rise(rules, facts).units) / whole_percent + facts.additions
}

fn allowed_rise(rules: Rules, facts: TaxYear) -> Change {
  min(rules.cap_percent, facts.inflation_percent else rules.cap_percent)
}
