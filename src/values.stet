// Carries a taxable value from one year to the next.
import ./amounts { Change, Dollars, whole_percent }
import ./cases { Rules, TaxYear }

// Returns this year's taxable value, given last year's.
pub fn next_value(rules: Rules, previous: Dollars, facts: TaxYear) -> Dollars {
  claim result <= facts.market_value
  claim if facts.sale == :resetting { result == facts.market_value }
  claim if facts.sale != :resetting { is_within_cap(rules, previous, facts, result) }

  // No lower value will do: one more dollar would break the cap or pass the market value.
  claim result == facts.market_value or not is_within_cap(rules, previous, facts, result + 1)

  if facts.resets() { return facts.market_value }
  min(capped_value(rules, previous, facts), facts.market_value)
}

// Says that a value, without this year's additions, has risen by no more than the cap, and by no
// more than inflation where that's given.
pub spec fn is_within_cap(rules: Rules, previous: Int, facts: TaxYear, value: Int) -> Bool {
  rise = value - facts.additions - previous
  rise * 1_000_000 <= previous * rules.cap_percent.units
    and if facts.inflation_percent is some(rate) { rise * 1_000_000 <= previous * rate.units }
}

// The most that the cap allows. Additions go on after the rise, so they come in at their full
// value, and are capped from the next year. Rounding up could break the cap, so this rounds down.
fn capped_value(rules: Rules, previous: Dollars, facts: TaxYear) -> Int {
  previous * (whole_percent + allowed_rise(rules, facts).units) / whole_percent + facts.additions
}

fn allowed_rise(rules: Rules, facts: TaxYear) -> Change {
  min(rules.cap_percent, facts.inflation_percent else rules.cap_percent)
}
