// What the report and the decisions' shares both need in order to add up savings: the failure when
// a sum doesn't fit, and the terms for claims about sums.
import ./bills { Saving }
import ./cases { TaxYear }

// A total passed about 92 quadrillion dollars, which is all the cents that an Int holds.
pub data TooLarge {}

pub TooLarge is Shown {
  fn text(self) -> LogLine { "a total is too large to count in cents" }
}

// A levy saves a trillion dollars at most, and an Int holds the cents of this many trillions.
pub const levies_that_always_fit = 92_233

pub spec fn levy_count(years: [TaxYear]) -> Int { years.sum(facts => facts.levies.size) }

// Says that a total is no more than this many levies could save.
pub spec fn could_come_from(total: Saving, levies: Int) -> Bool {
  has_no_debt(total)
    and total.refund.units + total.unpaid.units + total.too_old.units
      <= levies * 100_000_000_000_000
}

pub spec fn has_no_debt(saving: Saving) -> Bool {
  saving.refund >= 0 and saving.unpaid >= 0 and saving.too_old >= 0
}

// Lets one claim cover all three parts of a Saving.
pub spec type SavingPart = refund | unpaid | too_old

pub spec fn cents_of(part: SavingPart, saving: Saving) -> Int {
  match part {
    :refund => saving.refund.units
    :unpaid => saving.unpaid.units
    :too_old => saving.too_old.units
  }
}

pub spec fn is_total(total: Saving, parts: [Saving]) -> Bool {
  total.refund.units == parts.sum(each => each.refund.units)
    and total.unpaid.units == parts.sum(each => each.unpaid.units)
    and total.too_old.units == parts.sum(each => each.too_old.units)
}

pub spec fn have_same_totals(some_parts: [Saving], others: [Saving]) -> Bool {
  some_parts.sum(each => each.refund.units) == others.sum(each => each.refund.units)
    and some_parts.sum(each => each.unpaid.units) == others.sum(each => each.unpaid.units)
    and some_parts.sum(each => each.too_old.units) == others.sum(each => each.too_old.units)
}

pub spec fn sums_fit(parts: [Saving]) -> Bool {
  parts.sum(each => each.refund.units) <= Int.max_value()
    and parts.sum(each => each.unpaid.units) <= Int.max_value()
    and parts.sum(each => each.too_old.units) <= Int.max_value()
}

pub spec fn is_within_sum(saving: Saving, parts: [Saving]) -> Bool {
  saving.refund.units <= parts.sum(each => each.refund.units)
    and saving.unpaid.units <= parts.sum(each => each.unpaid.units)
    and saving.too_old.units <= parts.sum(each => each.too_old.units)
}
