const school = Levy { body: "School", mills: 10, paid: 4000 }
const appealed = Values { original: 400_000, corrected: 300_000 }

fn saving_after_paying(paid: Tax) -> Saving {
  rebuild_bill(Levy { ..school, paid }, appealed, is_refundable: true).saving
}

test "a bill that was paid in full refunds the whole saving" {
  expect rebuild_bill(school, appealed, is_refundable: true) == Bill {
    body: "School",
    original_tax: 4000,
    corrected_tax: 3000,
    paid: 4000,
    saving: Saving { refund: 1000 },
  }
}

test "only tax that was paid comes back" {
  expect saving_after_paying(3400) == Saving { refund: 400, unpaid: 600 }
  expect saving_after_paying(3000) == Saving { unpaid: 1000 }
  expect saving_after_paying(0) == Saving { unpaid: 1000 }
}

test "a payment above the original bill adds nothing to the refund" {
  expect saving_after_paying(4500) == Saving { refund: 1000 }
}

test "a year that's too old refunds nothing" {
  expect rebuild_bill(school, appealed, is_refundable: false).saving == Saving { too_old: 1000 }
}

test "the percent exemption comes off before the fixed one" {
  expect tax_on(400_000, Levy { ..school, exemption_percent: 20, exemption: 100_000 }) == 2200
  expect tax_on(999, Levy { ..school, exemption_percent: 50 }) == 4.99
}

test "an exemption above the value leaves no tax, and no credit" {
  bill = rebuild_bill(Levy { ..school, exemption: 350_000, paid: 500 }, appealed, true)
  expect (bill.corrected_tax, bill.saving) == (0, Saving { refund: 500 })
}

test "half a cent rounds up" {
  expect tax_on(1000, Levy { ..school, mills: 1.005 }) == 1.01
  expect tax_on(1000, Levy { ..school, mills: 1.004999 }) == 1.00
}

test "the largest value can be taxed at the highest rate" {
  expect tax_on(1_000_000_000_000, Levy { ..school, mills: 1000 }) == 1_000_000_000_000
}
