// Rebuilds one taxing body's bill for one year, and works out what it owes back.
import ./amounts { Dollars, Tax, Usd, whole_percent }
import ./cases { Levy }
import ./values { Values }

// The tax that an appeal saves, in three parts that add up to all of it.
pub data Saving {
  refund: Usd = 0,   // was paid, and comes back
  unpaid: Usd = 0,   // wasn't paid, so it can only come off what's still owed
  too_old: Usd = 0,  // is from a year that's past the time for a refund
}

// Returns none if a sum has too many cents for an Int.
pub fn Saving.plus(self, other: Saving) -> Saving? {
  Saving {
    refund: try @refund.checked_add(other.refund),
    unpaid: try @unpaid.checked_add(other.unpaid),
    too_old: try @too_old.checked_add(other.too_old),
  }
}

pub fn Saving.minus(self, other: Saving) -> Saving {
  Saving {
    refund: @refund - other.refund,
    unpaid: @unpaid - other.unpaid,
    too_old: @too_old - other.too_old,
  }
}

pub data Bill { body: Text, original_tax: Tax, corrected_tax: Tax, paid: Tax, saving: Saving }

// Any other payment may mean that the bill was reissued, or that a rate or an exemption is wrong.
internal fn Bill.was_paid_original_tax(self) -> Bool { @paid == @original_tax }

// The old name of `was_paid_original_tax`. Programs that import the library may still call it.
pub fn Bill.was_paid_as_rebuilt(self) -> Bool { @was_paid_original_tax() }

pub fn rebuild_bill(levy: Levy, values: Values, is_refundable: Bool) -> Bill {
  require values.corrected <= values.original

  claim is_bill_for(levy, values, is_refundable, result)
  claim is_fair(result)

  original_tax = tax_on(values.original, levy)
  corrected_tax = tax_on(values.corrected, levy)
  saving = split_saving(original_tax, corrected_tax, levy.paid, is_refundable)
  Bill { body: levy.body, original_tax, corrected_tax, paid: levy.paid, saving }
}

// Returns just the saving of the bill that `rebuild_bill` would.
pub fn saving_on(levy: Levy, values: Values, is_refundable: Bool) -> Saving {
  require values.corrected <= values.original

  original_tax = tax_on(values.original, levy)
  split_saving(original_tax, tax_on(values.corrected, levy), levy.paid, is_refundable)
}

fn split_saving(original_tax: Tax, corrected_tax: Tax, paid: Tax, is_refundable: Bool) -> Saving {
  saved = original_tax - corrected_tax

  // A payment goes to the corrected tax first. What's above the original tax isn't the appeal's.
  refund = min(max(paid - corrected_tax, 0), saved)
  if is_refundable { Saving { refund, unpaid: saved - refund } } else { Saving { too_old: saved } }
}

// Says that a bill has the levy's tax on each value, and refunds all that it should.
pub spec fn is_bill_for(levy: Levy, values: Values, is_refundable: Bool, bill: Bill) -> Bool {
  overpaid = min(bill.paid.units, bill.original_tax.units) - bill.corrected_tax.units
  bill.body == levy.body
    and bill.paid == levy.paid
    and bill.original_tax.units == cents_due(values.original, levy)
    and bill.corrected_tax.units == cents_due(values.corrected, levy)
    and if is_refundable {
      bill.saving.refund.units == max(overpaid, 0) and bill.saving.too_old == 0
    } else {
      bill.saving.refund == 0 and bill.saving.unpaid == 0
    }
}

// Says that a bill harms neither the owner nor the taxing body, whatever the rules are.
pub spec fn is_fair(bill: Bill) -> Bool {
  saving = bill.saving
  0 <= saving.refund <= bill.paid
    and saving.unpaid >= 0
    and saving.too_old >= 0
    and saving.refund + saving.unpaid + saving.too_old == bill.original_tax - bill.corrected_tax
    and (saving.refund == 0 or bill.paid - saving.refund >= bill.corrected_tax)
}

pub spec fn has_bill_from(body: Text, listed: [Bill]) -> Bool {
  any bill in listed { bill.body == body }
}

// Each body's tax is rounded by itself, as a line on a bill is, with half a cent going up.
fn tax_on(value: Dollars, levy: Levy) -> Tax {
  claim result.units == cents_due(value, levy)

  after_percent = value * (whole_percent - levy.exemption_percent.units) / whole_percent
  taxed = max(after_percent - levy.exemption, 0)
  Usd(taxed).mul_div(levy.mills.units, whole_rate, :half_up) else never
}

// How many of a Rate's smallest units make 1,000 mills, which is all of a value.
const whole_rate = 1_000_000_000

pub spec fn cents_due(value: Int, levy: Levy) -> Int {
  taxed = value * (1_000_000 - levy.exemption_percent.units) / 1_000_000 - levy.exemption
  if taxed <= 0 { 0 } else { (taxed * levy.mills.units + 5_000_000) / 10_000_000 }
}
