// The lemmas that `rebuild` uses to prove its claims.
part of reports

// The shares are worked out without the bills, so this shows that both come to the same total.
proof fn total_is_through_last_year(
  case: Case,
  history: [Values],
  years: [RebuiltYear],
  total: Saving,
) {
  spec through = final_year(case)

  require cases.can_be_carried(case), values.is_carried(case, history)
  require years.size == history.size == case.years.size
  require every at in 0..years.size {
    is_year_for(case, case.years[at], history[at], years[at]) and is_settled(years[at])
  }

  require is_total(total, years.map(rebuilt => rebuilt.total))

  claim total.refund.units == decisions.cents_through(case, through, :refund)
  claim total.unpaid.units == decisions.cents_through(case, through, :unpaid)
  claim total.too_old.units == decisions.cents_through(case, through, :too_old)

  values.carried_history_is_unique(case, history)
  prove every at in 0..years.size {
    every part: SavingPart {
      cents_of(part, years[at].total) == decisions.cents_in_year(case, through, part, at)
    }
  } by {
    year_total_is_on_levies(case, case.years[at], history[at], years[at])
  }
}

proof fn year_total_is_on_levies(
  case: Case,
  facts: TaxYear,
  taxable: Values,
  rebuilt: RebuiltYear,
) {
  require is_year_for(case, facts, taxable, rebuilt), is_settled(rebuilt)

  claim every part: SavingPart {
    cents_of(part, rebuilt.total) == decisions.cents_on(
      facts.levies, taxable.original, taxable.corrected, rebuilt.is_refundable, part,
    )
  }

  prove every part: SavingPart {
    every at in 0..facts.levies.size {
      cents_of(part, rebuilt.bills[at].saving) == decisions.cents_saved(
        facts.levies[at],
        taxable.original,
        taxable.corrected,
        rebuilt.is_refundable,
        part,
      )
    }
  }
}

// This carries the check on a case's names over to its report.
proof fn only_levies_are_billed(case: Case, history: [Values], years: [RebuiltYear]) {
  require years.size == history.size == case.years.size
  require every at in 0..years.size { is_year_for(case, case.years[at], history[at], years[at]) }

  claim every body: Text {
    if any rebuilt in years { has_bill_from(body, rebuilt.bills) } {
      cases.is_named(body, case.years)
    }
  }
}

proof fn spanned_sales_are_pointed_out(
  case: Case,
  years: [RebuiltYear],
  total: Saving,
  to_check: [Doubt],
) {
  require years.size == case.years.size, doubts.is_refund_of(total.refund, years)
  require every doubt: Doubt { to_check.has(doubt) == doubts.is_true_of(doubt, case, years) }

  claim mixes_no_owners_in_silence(case, years, to_check)

  prove every sold in 0..years.size {
    if case.years[sold].sale == :resetting
        and has_refund(years[..sold])
        and has_refund(years[sold..]) {
      points_out_sale(case.years[sold].year, to_check)
    }
  } by {
    before = doubts.cents_refunded(years[..sold])
    sale = doubts.SpannedSale { year: case.years[sold].year, refund_before: Usd.units(before) }
    prove to_check.has(:refund_spans_sale(sale))
  }
}
