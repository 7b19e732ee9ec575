// Rebuilds a whole case: `rebuild` takes a cases.Case, and returns what the appeal is worth.
part promises, proofs/rebuilding
part proofs/comparing, proofs/earlier_years, proofs/longer_freezes, proofs/added_years

import json { Json }
import ./amounts { Dollars, Usd, Year }
import ./benefits { Benefit, Ending }
import ./bills { Bill, Saving, has_bill_from, is_bill_for, is_fair }
import ./cases { Appeal, Case, TaxYear, has_problem, is_sound }
import ./decisions { DecisionShare }
import ./doubts { Doubt }
import ./names
import ./problems { Problem }
import ./sums {
  SavingPart, TooLarge, cents_of, could_come_from, has_no_debt, have_same_totals, is_total,
  is_within_sum, levies_that_always_fit, levy_count, sums_fit,
}
import ./values { Values, final_year, gap_of }

pub data Report {
  years: List<RebuiltYear>,
  bodies: Map<Text, Saving>,       // each taxing body's total, in the order that they first appear
  decisions: List<DecisionShare>,  // the appeal's share, and then each later decision's
  total: Saving,
  benefit: Benefit,
  to_check: List<Doubt>,  // until these are looked into, the refund may be wrong
}

pub Report is Json

pub data RebuiltYear {
  year: Year,
  market_value: Dollars,  // the corrected one, in the year of the appeal or of a later decision
  taxable_value: Values,
  is_refundable: Bool,
  bills: List<Bill>,  // one for each of the year's levies, in their order
  total: Saving,
}

// Fails with a Problem or TooLarge. The claims' terms are in promises.stet, under the same
// headings.
pub fn rebuild(case: Case) -> Report {
  // Which cases get a report.
  claim never panics
  claim terminates
  claim if not is_sound(case) { fails Problem }
  claim if fails Problem(problem) { has_problem(case, problem) }
  claim if is_sound(case) and levy_count(case.years) <= levies_that_always_fit { succeeds }

  // The rules, exactly. Most of the claims after this one say what must follow from them.
  claim if succeeds { is_sound(case) and follows_the_rules(case, result) }

  // Taxable values.
  claim if succeeds { stays_under_market(case, result.years) }
  claim if succeeds { rests_on_possible_values(case) }
  claim if succeeds { holds_frozen_years(case, result.years) }
  claim if succeeds { stops_at_resets(case, result.years) }
  claim if succeeds { parts_only_if_decided_or_frozen(case, result.years) }

  // Refunds and totals.
  claim if succeeds { refunds_no_old_year(case, result.years) }
  claim if succeeds { harms_nobody(result.years) }
  claim if succeeds { adds_up(result) }

  // When the benefit runs out.
  claim if succeeds { lasts_as_said(result) }
  claim if succeeds { blames_rounding_truly(case, result) }

  // The decisions' shares. The terms that start with `decisions.` are in shares.stet.
  claim if succeeds { decisions.are_shares_for(case, case.years, result.decisions) }
  claim if succeeds { shares_add_up(result) }
  claim if succeeds {
    every share in result.decisions { decisions.ends_by_next_reset(case, share) }
  }

  // Taxing bodies.
  claim if succeeds { lists_who_billed(result.bodies, result.years) }
  claim if succeeds { result.bodies.keys() == bodies_in_order(result.years) }
  claim if succeeds { bills_no_body_twice(result.years) }
  claim if succeeds { splits_no_body(result.bodies) }
  claim if succeeds { takes_no_total_for_a_body(result) }

  // To check.
  claim if succeeds { points_out_just_what_is_true(case, result) }
  claim if succeeds {
    mixes_no_owners_in_silence(case, result.years, result.to_check)
  }

  claim if succeeds { offers_no_saving_twice_in_silence(result) }

  history = values.carry_forward(case)
  proof values.carried_history_is_safe(case, history)

  var years = List<RebuiltYear>(), total = Saving {}
  for at, facts in case.years {
    invariant years.size == at and is_total(total, years.map(each => each.total))
    invariant every done in 0..at {
      is_year_for(case, case.years[done], history[done], years[done])
    }

    invariant could_come_from(total, levy_count(case.years[..at]))

    rebuilt = rebuild_year(case, facts, history[at])
    total = total.plus(rebuilt.total) else fail TooLarge {}
    years.push(rebuilt)
  }

  prove years.map(each => each.taxable_value) == history
  bodies = totals_by_body(years)
  proof only_levies_are_billed(case, history, years)
  shares = decisions.find_shares(case)
  proof total_is_through_last_year(case, history, years, total)
  benefit = benefits.find_benefit(
    case.years,
    before: history.map(each => each.original),
    after: history.map(each => each.corrected),
    through: case.last_year(),
  )
  to_check = doubts.find_doubts(case, years, bodies.keys(), total.refund)
  proof spanned_sales_are_pointed_out(case, years, total, to_check)
  Report { years, bodies, decisions: shares, total, benefit, to_check }
}

fn rebuild_year(case: Case, facts: TaxYear, taxable_value: Values) -> RebuiltYear {
  require taxable_value.corrected <= taxable_value.original

  claim if facts.levies.size <= levies_that_always_fit { succeeds }
  claim if succeeds {
    is_year_for(case, facts, taxable_value, result) and is_settled(result)
  }

  claim if succeeds { could_come_from(result.total, facts.levies.size) }

  is_refundable = case.is_refundable(facts.year)
  var rebuilt = List<Bill>(), total = Saving {}
  for at, levy in facts.levies {
    invariant could_come_from(total, at)

    bill = bills.rebuild_bill(levy, taxable_value, is_refundable)
    total = total.plus(bill.saving) else fail TooLarge {}
    rebuilt.push(bill)
  }

  RebuiltYear {
    year: facts.year,
    market_value: decided_market_value(case.appeal, facts),
    taxable_value,
    is_refundable,
    bills: rebuilt,
    total,
  }
}

// A decision corrects only its own year's market value, and the appeal is the first year's.
fn decided_market_value(appeal: Appeal, facts: TaxYear) -> Dollars {
  if facts.year == appeal.year { return appeal.corrected_market_value }
  facts.decision?.corrected_market_value else facts.market_value
}

// Says that a year's bills are fair, and that its total is their sum.
spec fn is_settled(rebuilt: RebuiltYear) -> Bool {
  has_no_debt(rebuilt.total)
    and is_total(rebuilt.total, rebuilt.bills.map(bill => bill.saving))
    and every bill in rebuilt.bills { is_fair(bill) }
}

fn totals_by_body(years: [RebuiltYear]) -> Map<Text, Saving> {
  proved require every rebuilt in years { is_settled(rebuilt) }

  claim if sums_fit(years.map(rebuilt => rebuilt.total)) { succeeds }
  claim if succeeds { are_body_totals(result, years) }
  claim if succeeds {
    lists_who_billed(result, years) and result.keys() == bodies_in_order(years)
  }

  claim if succeeds {
    have_same_totals(result.values(), years.map(rebuilt => rebuilt.total))
  }

  var totals = Map<Text, Saving>()
  for at, rebuilt in years {
    invariant are_body_totals(totals, years[..at])
    invariant lists_who_billed(totals, years[..at])
    invariant totals.keys() == bodies_in_order(years[..at])
    invariant every _, total in totals { has_no_debt(total) }
    invariant have_same_totals(totals.values(), years[..at].map(each => each.total))

    add_by_body(edit totals, rebuilt.bills)
  }

  totals
}

fn add_by_body(edit totals: Map<Text, Saving>, added: [Bill]) {
  proved require every _, total in totals { has_no_debt(total) }
  proved require every bill in added { has_no_debt(bill.saving) }

  claim every _, total in totals { has_no_debt(total) }
  claim if sums_fit((old totals).values() + added.map(bill => bill.saving)) { succeeds }
  claim if succeeds {
    have_same_totals(totals.values(), (old totals).values() + added.map(bill => bill.saving))
  }

  claim if succeeds {
    every body: Text {
      every part: SavingPart {
        cents_listed(body, part, totals)
          == cents_listed(body, part, old totals) + cents_from(body, part, added)
      }
    }
  }

  claim if succeeds { totals.keys() == with_new_bodies((old totals).keys(), added) }
  claim if succeeds {
    every body: Text {
      totals.has(body) == ((old totals).has(body) or has_bill_from(body, added))
    }
  }

  for at, bill in added {
    invariant totals.keys() == with_new_bodies((old totals).keys(), added[..at])
    invariant every _, total in totals { has_no_debt(total) }
    invariant have_same_totals(
      totals.values(),
      (old totals).values() + added[..at].map(each => each.saving),
    )

    invariant every body: Text {
      every part: SavingPart {
        cents_listed(body, part, totals)
          == cents_listed(body, part, old totals) + cents_from(body, part, added[..at])
      }
    }

    so_far = totals.get(bill.body) else Saving {}

    // No saving is negative, so one body's total fits if the sum over all of them does.
    prove is_within_sum(so_far, totals.values())
    prove is_within_sum(bill.saving, added[at..].map(each => each.saving))

    totals[bill.body] = so_far.plus(bill.saving) else fail TooLarge {}
  }
}
