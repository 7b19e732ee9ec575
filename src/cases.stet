// What the caller knows: the rules, the appeal and each year's facts.
part checks, soundness

import json { Json }
import ./amounts { Change, Dollars, Mills, Share, Tax, Year, YearCount }
import ./names
import ./problems { Problem, max_later_decisions }

pub data Case {
  rules: Rules,
  appeal: Appeal,
  years: List<TaxYear>,  // the year of the appeal, and then each later year in order
}

pub Case is Json

pub fn Case.is_refundable(self, year: Year) -> Bool {
  year >= @appeal.claim_year - @rules.refund_years
}

pub fn Case.last_year(self) -> Year {
  require not @years.is_empty()

  @years[@years.size - 1].year
}

pub data Rules {
  cap_percent: Share,       // the most that taxable value may rise in a year
  refund_years: YearCount,  // how many years before the claim's can still be refunded
}

pub data Appeal {
  year: Year,                       // the tax year that was overvalued
  claim_year: Year,                 // when the refund was claimed
  original_taxable_value: Dollars,  // as it stood on that year's roll, before exemptions
  corrected_market_value: Dollars,
  corrected_taxable_value: Dollars? = none,  // if the decision sets it too
  freeze_years: YearCount = 0,               // how many years after this one its value is held for
}

pub type Sale =
  | resetting  // sets taxable value to market value
  | exempt     // leaves the cap in place, as a transfer to a spouse often does

// What the appeal of a later year won. It can only lower that year's corrected taxable value.
pub data Decision {
  corrected_market_value: Dollars,
  corrected_taxable_value: Dollars? = none,  // if the decision sets it too
}

pub data TaxYear {
  year: Year,
  market_value: Dollars,              // as assessed, with any additions in it
  inflation_percent: Change? = none,  // takes the place of the cap, if it's lower
  additions: Dollars = 0,             // the value of improvements that are first taxed this year
  sale: Sale? = none,                 // a sale that takes effect on this year's roll
  decision: Decision? = none,         // only in a year after the appeal's
  levies: List<Levy> = [],            // without these, the year only passes its value forward
}

pub fn TaxYear.resets(self) -> Bool { @sale is some(:resetting) }

// This year's decision, if those after the year `through` are left out.
pub fn TaxYear.decision_through(self, through: Int) -> Decision? {
  if @year <= through { @decision } else { none }
}

// The market value of a year after the appeal's, as those decisions leave it.
pub fn TaxYear.market_value_through(self, through: Int) -> Dollars {
  @decision_through(through)?.corrected_market_value else @market_value
}

pub type BodyName = Text where not names.is_blank(it), "can't be blank"

// What one taxing body charged in one year.
pub data Levy {
  body: BodyName,
  mills: Mills,
  exemption_percent: Share = 0,  // comes off the taxable value first
  exemption: Dollars = 0,        // comes off what's left
  paid: Tax,                     // the tax alone, with no fees, penalties or interest
}
