// Tests the command. Its saved answers are in golden.tests, and its refusals in refusals.tests.
import tasks
import server/scenarios { CommandResult, run_command }

pub const house: Str = embed "../examples/house.json"
const house_statement: Str = embed "../examples/house.txt"

// Runs the real main on a simulated machine. The case is in case.json, unless the arguments don't
// name that file, and then it's on standard input.
pub fn run_on(case: Str, arguments: Str) -> CommandResult {
  var outcome = CommandResult {}
  scenarios.run(main, autostart: false, files: [("case.json", case)], scene: () => {
    outcome = run_command(arguments, input: if arguments.contains("case.json") { "" } else { case })
  })

  outcome
}

test "a file that can't be read" with scenarios {
  name = each("x", "missing.json")
  expect run_on(house, name)
    == CommandResult { exit_code: 2, stderr: "refund: \"{name}\": no such file or folder\n" }
}

test "the example's report, as JSON" with scenarios {
  printed = run_on(house, "--json case.json").stdout
  expect json.decode_strict<reports.Report>(printed) == reports.rebuild(json.decode<Case>(house))
  expect printed.words()
    .list()
    .join("")
    .ends_with(
      `"total":{"refund":2092.35,"unpaid":276.62,"too_old":1503.99},`
        + `"benefit":{"status":"ends","year":2026,"cause":"sale"},`
        + `"to_check":[{"kind":"payment_differs","year":2025,"body":"School"}]}`
    )
}

test "a freeze of 0 years is none" {
  expect answer(house.replace("340000", `340000, "freeze_years": 0`), as_json: false)
    == house_statement
}

fn compact_report(input: Str) -> Text { answer(input, as_json: true).words().list().join("") }

// Reading a report back as a Report wouldn't notice that a name had changed.
test "a report's JSON names, for a case with the fields that the example lacks" {
  case = `{"rules": {"cap_percent": 3, "refund_years": 3}, "appeal": {"year": 2021, `
    + `"claim_year": 2021, "original_taxable_value": 4000, "corrected_market_value": 3000, `
    + `"corrected_taxable_value": 2000}, "years": [{"year": 2021, "market_value": 5000, `
    + `"sale": "exempt", "levies": [{"body": "City", "mills": 10, "exemption_percent": 12.5, `
    + `"paid": 30}]}]}`
  saving = `{"refund":12.50,"unpaid":5.00,"too_old":0.00}`
  expected = `{"years":[{"year":2021,"market_value":3000,`
    + `"taxable_value":{"original":4000,"corrected":2000},"is_refundable":true,`
    + `"bills":[{"body":"City","original_tax":35.00,"corrected_tax":17.50,"paid":30.00,`
    + `"saving":SAVING}],"total":SAVING}],"bodies":{"City":SAVING},`
    + `"decisions":[{"year":2021,"saving":SAVING,`
    + `"benefit":{"status":"continues","year":2021,"gap":2000}}],"total":SAVING,`
    + `"benefit":{"status":"continues","year":2021,"gap":2000},`
    + `"to_check":[{"kind":"payment_differs","year":2021,"body":"City"}]}`
  expect compact_report(case) == expected.replace("SAVING", saving)
}

test "the JSON names of the other ways that a benefit can stand" {
  expect compact_report(house.replace("340000", "400000"))
    .contains(`"benefit":{"status":"never_began"},"to_check":[`)
  expect compact_report(house.replace("455000", "300000"))
    .contains(`"benefit":{"status":"ends","year":2022,"cause":"market_value"},"to_check":[`)
  expect compact_report(house.replace("2.4", "-100"))
    .contains(`"benefit":{"status":"ends","year":2024,"cause":"rounding"},"to_check":[`)
}

// The example, as if it had been cut off after its first year.
fn house_until_2021() -> Text {
  var case = json.decode<Case>(house)
  case.years.truncate(1)
  json.encode(case)
}

test "the JSON of a case that stops early doesn't pass for complete" {
  expect compact_report(house_until_2021()).ends_with(
    `"gap":60000},"to_check":[{"kind":"year_not_given","year":2023},`
      + `{"kind":"year_not_given","year":2024},{"kind":"year_not_given","year":2025},`
      + `{"kind":"year_not_given","year":2026}]}`
  )
}

test "a levy that's forgotten doesn't lower the refund in silence" {
  var case = json.decode<Case>(house)
  case.years[3].levies.retain(levy => levy.body != "School")
  text = answer(json.encode(case), as_json: false)
  expect text.starts_with("The refund is $1,626.30.")
  expect text.cut_text("\nTo check\n").1
    == "2024: no levy was given for School.\n"
      + "2025: School was paid $3,000.00, but its original tax works out to $3,276.62.\n"
}

test "damaged input is answered or refused" (position: u16, new_byte: u8?, as_json: Bool) {
  var input = copy house.bytes
  index = Int(position) % input.size
  if new_byte is some(byte) { input[index] = byte } else { input.truncate(index) }
  _ = tasks.isolated(
    limits: tasks.Limits { cpu: :total(1s), memory: 1 << 28 },
    () => answer(input, as_json).size catch _ { 0 },
  )
}
