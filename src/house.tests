// The case that the small tests start from: a house that was assessed and taxed at $400,000 in
// 2021, and was proved to be worth $300,000.
import ./amounts { Dollars }
import ./cases { Appeal, Case, Decision, Levy, Rules, TaxYear }

pub const rules = Rules { cap_percent: 3, refund_years: 3 }

// With this claim, only 2021 is too old for a refund.
pub const appeal = Appeal {
  year: 2021,
  claim_year: 2025,
  original_taxable_value: 400_000,
  corrected_market_value: 300_000,
}

pub const first_year = TaxYear { year: 2021, market_value: 400_000 }

// The next year, in which the market rises faster than the cap.
pub const rising = TaxYear { year: 2022, market_value: 500_000 }

// The case has 2021, with these levies, and then the `later` years.
pub fn case(later: [TaxYear] = [], appealed: Appeal = appeal, levies: [Levy] = []) -> Case {
  Case { rules, appeal: appealed, years: [TaxYear { ..first_year, levies }] + later }
}

// The case stops at 2021, and is claimed in that year too, so no year is too old or not given.
pub fn claimed_at_once(levies: [Levy]) -> Case {
  case([], Appeal { ..appeal, claim_year: 2021 }, levies)
}

// The same year, with a later decision in it.
pub fn won(facts: TaxYear, corrected_market_value: Dollars) -> TaxYear {
  TaxYear { ..facts, decision: Decision { corrected_market_value } }
}
