// Compares the command's whole output with saved answers. NAME.txt is the statement for the case
// NAME.json, and NAME.report.json is its report as JSON.
import server/scenarios { CommandResult }
import ./main { run_on }

const example_files = embed "../examples/"
const golden_files = embed "golden/"

const saved_answers: List<Text> = [
  // In examples/, for README.md.
  "house.txt",       // an addition, inflation, a short payment and a resetting sale
  "settlement.txt",  // six years were won, and a table has what each decision adds
  "freeze.txt",      // a freeze of two years

  // The appeal alone.
  "exemptions.txt",  // both kinds, half a cent of tax, and an exemption above the corrected value
  "rounded_away.txt",  // falling prices round the last dollar of the gap away
  "reset_appealed.report.json",  // it sets the taxable value in the year of a resetting sale

  // Later decisions.
  "resold.txt",              // one in the year of a resetting sale
  "reopened.txt",            // one that's worth nothing, and one that opens the gap again
  "too_old.report.json",     // one that's too old, and still passes its value on
  "set_values.report.json",  // two that set the taxable value, one of them in vain

  // Freezes.
  "no_freeze.txt",           // a freeze of 0 years is none
  "frozen_addition.txt",     // with an addition and an exempt sale in it
  "frozen_fall.txt",         // the values meet, and part again
  "frozen_decisions.txt",    // later decisions in frozen years
  "frozen_gap.report.json",  // it opens the first gap, and reaches past the last year
  "frozen_and_sold.txt",     // a resetting sale ends it, and a later decision doesn't bring it back

  // Things to check.
  "overpaid.txt",  // an overpayment, a year with no levies, and years that aren't given
  "stops_frozen.txt",  // the case stops inside a freeze, with no gap
  "stops_frozen_old.report.json",  // the same, and its own last year is too old
  "won_after_sale.txt",  // a seller's refund is added to a buyer's
  "reissued.txt",  // a bill was reissued, and paid in full
  "sold_and_reissued.report.json",  // a year has a sale, a reissued bill and a short payment
]

fn saved_file(name: Str) -> Text {
  for (each, contents) in example_files {
    if each == name { return contents.utf8_lossy() }
  }

  for (each, contents) in golden_files {
    if each == name { return contents.utf8_lossy() }
  }

  panic("a saved answer or its case is missing")
}

fn case_for(answer: Str) -> Text { "{answer.cut('.').0}.json" }

test "each case gets its saved answer, from a file or from standard input" with scenarios {
  answer = each(saved_answers)
  format = if answer.ends_with(".report.json") { "--json" } else { "" }
  source = each("case.json", "-", "")
  expect run_on(saved_file(case_for(answer)), "{format} {source}")
    == CommandResult { stdout: saved_file(answer) }
}

test "no file in golden/ is left out of the list" {
  for (name, _) in golden_files {
    expect saved_answers.any(answer => name == answer or name == case_for(answer))
  }
}
