// What the caller knows: the rules, the appeal and each year's facts.
import ./amounts { Change, Dollars, Share, Year }

pub data Rules {
  cap_percent: Share,  // the most that taxable value may rise in a year
}

pub type Sale =
  | resetting  // sets taxable value to market value
  | exempt     // leaves the cap in place, as a transfer to a spouse often does

pub data TaxYear {
  year: Year,
  market_value: Dollars,              // as assessed, with any additions in it
  inflation_percent: Change? = none,  // takes the place of the cap, if it's lower
  additions: Dollars = 0,             // improvements that are taxed for the first time this year
  sale: Sale? = none,                 // a sale that takes effect on this year's roll
}

pub fn TaxYear.resets(self) -> Bool { @sale is some(:resetting) }
