// The terms in which `rebuild` states its claims, in the order of those claims. The lemmas that
// prove them are in proofs/.
part of reports

// ---- The rules, exactly ----

// The report has the values, the bills and the benefit that the rules give for the case.
pub spec fn follows_the_rules(case: Case, report: Report) -> Bool {
  history = report.years.map(rebuilt => rebuilt.taxable_value)
  (original, corrected) = (history.map(each => each.original), history.map(each => each.corrected))
  history.size == case.years.size
    and values.is_carried(case, history)
    and benefits.describes(report.benefit, case.years, original, corrected, final_year(case))
    and every at in 0..history.size {
      is_year_for(case, case.years[at], history[at], report.years[at])
    }
}

pub spec fn is_year_for(
  case: Case,
  facts: TaxYear,
  taxable_value: Values,
  rebuilt: RebuiltYear,
) -> Bool {
  rebuilt.year == facts.year
    and rebuilt.taxable_value == taxable_value
    and rebuilt.market_value
      == if facts.year == case.appeal.year {
        case.appeal.corrected_market_value
      } else if facts.decision is some(won) {
        won.corrected_market_value
      } else {
        facts.market_value
      }
    and rebuilt.is_refundable == (case.appeal.claim_year - facts.year <= case.rules.refund_years)
    and rebuilt.bills.size == facts.levies.size
    and every at in 0..facts.levies.size {
      is_bill_for(facts.levies[at], taxable_value, rebuilt.is_refundable, rebuilt.bills[at])
    }
}

// ---- Taxable values ----

pub spec fn stays_under_market(case: Case, years: [RebuiltYear]) -> Bool {
  years.size == case.years.size and every at in 0..years.size {
    years[at].taxable_value.original <= case.years[at].market_value
      and years[at].taxable_value.corrected <= years[at].market_value <= case.years[at].market_value
  }
}

// The market value is that of the whole property, so no value that's given for it or for a part of
// it, in the same year, can be higher.
pub spec fn rests_on_possible_values(case: Case) -> Bool {
  appeal = case.appeal
  every facts in case.years {
    facts.additions <= facts.market_value
      and if facts.year == appeal.year {
        appeal.original_taxable_value <= facts.market_value
          and appeal.corrected_market_value <= facts.market_value
          and (appeal.corrected_taxable_value else 0) <= appeal.corrected_market_value
      }
      and if facts.decision is some(won) {
        (won.corrected_taxable_value else 0) <= won.corrected_market_value <= facts.market_value
      }
  }
}

// In a frozen year the corrected value rises by no more than what's added to the house.
pub spec fn holds_frozen_years(case: Case, years: [RebuiltYear]) -> Bool {
  years.size == case.years.size and every at in 1..years.size {
    if at <= case.appeal.freeze_years
        and every sold in 1..at + 1 { case.years[sold].sale != :resetting } {
      years[at].taxable_value.corrected
        <= years[at - 1].taxable_value.corrected + case.years[at].additions
    }
  }
}

// From a reset until the next decision, no value is changed and nothing is saved, whatever was
// paid. A reset in the appeal's own year doesn't count, since it's the reset value that was
// appealed.
pub spec fn stops_at_resets(case: Case, years: [RebuiltYear]) -> Bool {
  years.size == case.years.size and every sold in 1..years.size {
    if case.years[sold].sale == :resetting {
      every at in sold..years.size {
        if values.has_no_decision(case.years, sold, at) { is_untouched(years[at]) }
      }
    }
  }
}

pub spec fn is_untouched(rebuilt: RebuiltYear) -> Bool {
  rebuilt.taxable_value.corrected == rebuilt.taxable_value.original
    and every bill in rebuilt.bills { bill.saving == Saving {} }
}

// Once the two values meet, they part again only in a year that has a decision or is frozen.
pub spec fn parts_only_if_decided_or_frozen(case: Case, years: [RebuiltYear]) -> Bool {
  years.size == case.years.size and every at in 1..years.size {
    if gap_of(years[at - 1].taxable_value) == 0 and gap_of(years[at].taxable_value) != 0 {
      case.years[at].decision is not none or values.freeze_reaches(case, at)
    }
  }
}

// ---- Refunds and totals ----

pub spec fn refunds_no_old_year(case: Case, years: [RebuiltYear]) -> Bool {
  every rebuilt in years {
    if rebuilt.year + case.rules.refund_years < case.appeal.claim_year {
      every bill in rebuilt.bills { bill.saving.refund == 0 }
    }
  }
}

pub spec fn harms_nobody(years: [RebuiltYear]) -> Bool {
  every rebuilt in years {
    rebuilt.taxable_value.corrected <= rebuilt.taxable_value.original
      and every bill in rebuilt.bills { is_fair(bill) }
  }
}

// Each year's total is the sum of its bills. The years add up to the report's total, and so do the
// taxing bodies.
pub spec fn adds_up(report: Report) -> Bool {
  is_total(report.total, report.years.map(rebuilt => rebuilt.total))
    and every rebuilt in report.years {
      is_total(rebuilt.total, rebuilt.bills.map(bill => bill.saving))
    }
    and are_body_totals(report.bodies, report.years)
    and is_total(report.total, report.bodies.values())
}

// Each part of a body's total is the sum of that part of its own bills.
pub spec fn are_body_totals(totals: Map<Text, Saving>, years: [RebuiltYear]) -> Bool {
  every body: Text {
    every part: SavingPart {
      cents_listed(body, part, totals)
        == years.sum(rebuilt => cents_from(body, part, rebuilt.bills))
    }
  }
}

pub spec fn cents_listed(body: Text, part: SavingPart, totals: Map<Text, Saving>) -> Int {
  if totals.get(body) is some(total) { cents_of(part, total) } else { 0 }
}

pub spec fn cents_from(body: Text, part: SavingPart, listed: [Bill]) -> Int {
  listed.sum(bill => if bill.body == body { cents_of(part, bill.saving) } else { 0 })
}

// ---- When the benefit runs out ----

// The benefit is said to last through each year that has a gap, and no longer than the last of
// them.
pub spec fn lasts_as_said(report: Report) -> Bool {
  every rebuilt in report.years {
    has_gap = gap_of(rebuilt.taxable_value) > 0
    match report.benefit {
      :never_began => not has_gap
      :ends(ending) => if has_gap {
        rebuilt.year < ending.year
      } else {
        rebuilt.year + 1 != ending.year
      }
      :continues(standing) => has_gap or rebuilt.year < standing.year
    }
  }
}

// The statement tells the owner that falling prices rounded the benefit away. The code only gets
// there by ruling out the other causes, so this says that prices did fall that year, and by enough
// to shrink last year's gap to less than a dollar.
pub spec fn blames_rounding_truly(case: Case, report: Report) -> Bool {
  report.years.size == case.years.size and every at in 1..case.years.size {
    if report.benefit == :ends(Ending { year: case.years[at].year, cause: :rounding }) {
      rounds_away(gap_of(report.years[at - 1].taxable_value), case.years[at])
    }
  }
}

pub spec fn rounds_away(gap: Int, facts: TaxYear) -> Bool {
  facts.inflation_percent is some(rate) and rate < 0 and gap * (1_000_000 + rate.units) < 1_000_000
}

// ---- The decisions' shares ----

// The shares add up to the report's total, and no part of one is negative.
pub spec fn shares_add_up(report: Report) -> Bool {
  is_total(report.total, report.decisions.map(share => share.saving))
    and every share in report.decisions { has_no_debt(share.saving) }
}

// ---- Taxing bodies ----

// A body is listed if it sent a bill, even one that saves nothing, and otherwise it isn't.
pub spec fn lists_who_billed(totals: Map<Text, Saving>, years: [RebuiltYear]) -> Bool {
  every body: Text {
    totals.has(body) == any rebuilt in years { has_bill_from(body, rebuilt.bills) }
  }
}

// The bodies that sent a bill, each one once, in the order of their first bills.
pub spec fn bodies_in_order(years: [RebuiltYear]) -> [Text] {
  last = years.last() else return []
  with_new_bodies(bodies_in_order(years[..years.size - 1]), last.bills)
}

pub spec fn with_new_bodies(known: [Text], listed: [Bill]) -> [Text] {
  last = listed.last() else return known
  earlier = with_new_bodies(known, listed[..listed.size - 1])
  if earlier.has(last.body) { earlier } else { earlier + [last.body] }
}

// No year has two bills under names that a reader would take for one body.
pub spec fn bills_no_body_twice(years: [RebuiltYear]) -> Bool {
  every rebuilt in years {
    every at in 0..rebuilt.bills.size {
      every earlier in 0..at {
        names.key_of(rebuilt.bills[earlier].body) != names.key_of(rebuilt.bills[at].body)
      }
    }
  }
}

// Nor are there two totals under such names.
pub spec fn splits_no_body(totals: Map<Text, Saving>) -> Bool {
  every body, _ in totals {
    every other, _ in totals {
      if names.key_of(body) == names.key_of(other) { body == other }
    }
  }
}

// No bill, and no body's share of the refund, is under a name that a reader would take for "Total".
pub spec fn takes_no_total_for_a_body(report: Report) -> Bool {
  every body: Text {
    if report.bodies.has(body)
        or any rebuilt in report.years { has_bill_from(body, rebuilt.bills) } {
      names.key_of(body) != names.key_of("Total")
    }
  }
}

// ---- To check ----

// Each thing to check is true of the case, and none that's true is left out.
pub spec fn points_out_just_what_is_true(case: Case, report: Report) -> Bool {
  every doubt: Doubt {
    report.to_check.has(doubt) == doubts.is_true_of(doubt, case, report.years)
  }
}

// The owner is told of each resetting sale that comes between two years with a refund.
pub spec fn mixes_no_owners_in_silence(
  case: Case,
  years: [RebuiltYear],
  to_check: [Doubt],
) -> Bool {
  years.size == case.years.size and every sold in 0..years.size {
    if case.years[sold].sale == :resetting
        and has_refund(years[..sold])
        and has_refund(years[sold..]) {
      points_out_sale(case.years[sold].year, to_check)
    }
  }
}

pub spec fn has_refund(years: [RebuiltYear]) -> Bool {
  any rebuilt in years { rebuilt.total.refund > 0 }
}

pub spec fn points_out_sale(year: Int, to_check: [Doubt]) -> Bool {
  any doubt in to_check { doubt is :refund_spans_sale(sale) and sale.year == year }
}

// If a saving isn't refunded, and the payment was short by just that much, the owner is told that
// it may already have been given.
pub spec fn offers_no_saving_twice_in_silence(report: Report) -> Bool {
  every rebuilt in report.years {
    every bill in rebuilt.bills {
      credit = bill.saving.unpaid + bill.saving.too_old
      if credit > 0 and bill.saving.refund == 0 and bill.paid + credit == bill.original_tax {
        report.to_check.has(:paid_as_corrected(doubts.Payment {
          year: rebuilt.year,
          body: bill.body,
        }))
      }
    }
  }
}
