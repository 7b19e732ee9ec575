#!/bin/sh
# Adds the library to a program in a project of its own, as a user would. From there it has to give
# the whole report that the command does, and refusals that the program can tell apart. It starts in
# an empty folder.
set -eu

project=$(dirname "$0")/..
stet new caller tool empty > /dev/null
cd caller
stet add "$project" local/appeals

cp "$project/examples/house.json" src/
cat > src/main.stet <<'END'
import json
import local/appeals {
  Case, Decision, DecisionShare, Doubt, Payment, Problem, Report, SetValue, SpannedSale, TaxYear,
  TooLarge,
}

const house: Str = embed "house.json"

fn outcome(case: Case) -> Text {
  report: Report = appeals.rebuild(case) catch e {
    return match e {
      Problem(:no_years) => "no years"
      Problem(other) => "{other}"
      TooLarge(_) => "too large"
    }
  }

  json.pretty(json.encode(report))
}

// An exported type brings its pub methods with it, so a program may be calling any of these.
fn call_each_method(case: Case) {
  case.check()
  if case.last_year() != 2026 or case.is_refundable(2022) { panic("a Case's method has changed") }

  sold = TaxYear { ..case.years[5], decision: Decision { corrected_market_value: 500_000 } }
  if not sold.resets()
      or sold.decision_through(2025) is not none
      or sold.market_value_through(2026) != 500_000 {
    panic("a TaxYear's method has changed")
  }

  report = appeals.rebuild(case)
  rebuilt = report.years[4]
  if rebuilt.bills.map(bill => bill.was_paid_as_rebuilt()) != [true, false]
      or rebuilt.taxable_value.gap() != 67_138
      or report.total.minus(rebuilt.total).plus(rebuilt.total) != report.total
      or report.to_check[0].year() != 2025 {
    panic("a method of a report's parts has changed")
  }
}

fn main() {
  case = json.decode_strict<Case>(house)
  call_each_method(case)
  Console.print(outcome(case))
  Console.print(outcome(Case { ..case, years: [] }))

  short: Doubt = :payment_differs(Payment { year: 2025, body: "School" })
  if appeals.rebuild(case).to_check != [short] { panic("the short payment isn't pointed out") }

  var frozen = copy case
  frozen.appeal.freeze_years = 1
  held = appeals.rebuild(frozen).years[1].taxable_value.corrected
  if held != 340_000 { panic("the freeze doesn't hold the value") }

  var won = copy case
  won.years[1].decision =
    Decision { corrected_market_value: 400_000, corrected_taxable_value: 400_000 }
  report = appeals.rebuild(won)
  share: DecisionShare = report.decisions[1]
  if share.year != 2022 or share.benefit != :never_began { panic("the decision has the wrong share") }

  unused: Doubt = :set_value_not_used(SetValue { year: 2022, set_value: 400_000 })
  if report.to_check != [unused, short] { panic("the set value isn't pointed out") }

  var resold = copy case
  resold.years[4].levies[1].paid = 2803.30
  resold.years[5].decision = Decision { corrected_market_value: 500_000 }
  reissued: Doubt = :paid_as_corrected(Payment { year: 2025, body: "School" })
  spanned: Doubt = :refund_spans_sale(SpannedSale { year: 2026, refund_before: 1895.65 })
  if appeals.rebuild(resold).to_check != [reissued, spanned] {
    panic("the reissued bill or the sale isn't pointed out")
  }
}
END

stet run src/main.stet > printed
grep -qF '"refund": 2092.35' printed
{ "$PROGRAM" --json src/house.json; echo "no years"; } | diff - printed
