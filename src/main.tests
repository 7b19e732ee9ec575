// These tests run the real main on a simulated machine.
import tasks
import server/scenarios { CommandResult, run_command }
import ./cases { BodyName, Levy }

const house: Str = embed "../examples/house.json"
const house_statement: Str = embed "../examples/house.txt"
const freeze: Str = embed "../examples/freeze.json"

fn with_tool(scene: fn()) {
  scenarios.run(main, autostart: false, files: [("house.json", house)], scene)
}

// Expects the command to print just `printed` for a case, from a file and from standard input.
pub fn expect_answer(options: Str, case: [u8], printed: Str) {
  scenarios.run(main, autostart: false, files: [("case.json", case)], scene: () => {
    expected = CommandResult { stdout: printed }
    expect run_command("{options} case.json") == expected
    expect run_command(options, input: case) == expected
    expect run_command("{options} -", input: case) == expected
  })
}

fn expect_refused(case: Str, message: Str) {
  expect run_command("", input: case)
    == CommandResult { exit_code: 1, stderr: "refund: {message}\n" }
}

// Expects the example to be refused once a part of it is replaced.
fn expect_refusal(part: Str, replacement: Str, message: Str) {
  expect_refused(house.replace(part, replacement), message)
}

test "the example's report, as JSON" with scenarios {
  with_tool(() => {
    printed = run_command("--json house.json")
    expect json.decode_strict<reports.Report>(printed.stdout)
      == reports.rebuild(json.decode<Case>(house))
    expect printed.stdout.words()
      .list()
      .join("")
      .ends_with(
        `"total":{"refund":2092.35,"unpaid":276.62,"too_old":1503.99},`
          + `"benefit":{"status":"ends","year":2026,"cause":"sale"},`
          + `"to_check":[{"kind":"payment_differs","year":2025,"body":"School"}]}`
      )
  })
}

test "a freeze of 0 years is none" {
  expect answer(house.replace("340000", `340000, "freeze_years": 0`), as_json: false)
    == house_statement
}

fn compact_report(input: Str) -> Text { answer(input, as_json: true).words().list().join("") }

// Reading a report back as a Report wouldn't notice that a name had changed.
test "a report's JSON names, for a case with the fields that the example lacks" {
  case = `{"rules": {"cap_percent": 3, "refund_years": 3}, "appeal": {"year": 2021, `
    + `"claim_year": 2021, "original_taxable_value": 4000, "corrected_market_value": 3000, `
    + `"corrected_taxable_value": 2000}, "years": [{"year": 2021, "market_value": 5000, `
    + `"sale": "exempt", "levies": [{"body": "City", "mills": 10, "exemption_percent": 12.5, `
    + `"paid": 30}]}]}`
  saving = `{"refund":12.50,"unpaid":5.00,"too_old":0.00}`
  expected = `{"years":[{"year":2021,"market_value":3000,`
    + `"taxable_value":{"original":4000,"corrected":2000},"is_refundable":true,`
    + `"bills":[{"body":"City","original_tax":35.00,"corrected_tax":17.50,"paid":30.00,`
    + `"saving":SAVING}],"total":SAVING}],"bodies":{"City":SAVING},`
    + `"decisions":[{"year":2021,"saving":SAVING,`
    + `"benefit":{"status":"continues","year":2021,"gap":2000}}],"total":SAVING,`
    + `"benefit":{"status":"continues","year":2021,"gap":2000},`
    + `"to_check":[{"kind":"payment_differs","year":2021,"body":"City"}]}`
  expect compact_report(case) == expected.replace("SAVING", saving)
}

test "the JSON names of the other ways that a benefit can stand" {
  expect compact_report(house.replace("340000", "400000"))
    .contains(`"benefit":{"status":"never_began"},"to_check":[`)
  expect compact_report(house.replace("455000", "300000"))
    .contains(`"benefit":{"status":"ends","year":2022,"cause":"market_value"},"to_check":[`)
  expect compact_report(house.replace("2.4", "-100"))
    .contains(`"benefit":{"status":"ends","year":2024,"cause":"rounding"},"to_check":[`)
}

// The example, as if it had been cut off after its first year.
fn house_until_2021() -> Text {
  var case = json.decode<Case>(house)
  case.years.truncate(1)
  json.encode(case)
}

test "the JSON of a case that stops early doesn't pass for complete" {
  expect compact_report(house_until_2021()).ends_with(
    `"gap":60000},"to_check":[{"kind":"year_not_given","year":2023},`
      + `{"kind":"year_not_given","year":2024},{"kind":"year_not_given","year":2025},`
      + `{"kind":"year_not_given","year":2026}]}`
  )
}

test "a levy that's forgotten doesn't lower the refund in silence" {
  var case = json.decode<Case>(house)
  case.years[3].levies.retain(levy => levy.body != "School")
  text = answer(json.encode(case), as_json: false)
  expect text.starts_with("The refund is $1,626.30.")
  expect text.cut_text("\nTo check\n").1
    == "2024: no levy was given for School.\n"
      + "2025: School was paid $3,000.00, but its original tax works out to $3,276.62.\n"
}

test "a number that's out of range or too exact is refused, with its place" with scenarios {
  with_tool(() => {
    expect_refusal("455000", "-1", `"years[1].market_value": must be 0 to 1000000000000`)
    expect_refusal("5.0734", "1000.1", `"years[1].levies[0].mills": must be 0 to 1000`)
    expect_refusal(
      "1836.57",
      "1836.575",
      `"years[1].levies[0].paid": must have at most 2 digits after the point`,
    )
    expect_refusal("1836.57", "-0.01", `"years[1].levies[0].paid": must be 0 to 1000000000000`)
  })
}

test "a year or a percent that's just out of range is refused" with scenarios {
  with_tool(() => {
    for cap in ["-0.0001", "100.0001"] {
      expect_refusal(
        `"cap_percent": 3`,
        `"cap_percent": ` + cap,
        `"rules.cap_percent": must be 0 to 100`,
      )
    }

    for rate in ["-100.0001", "100.0001"] {
      expect_refusal("2.4", rate, `"years[3].inflation_percent": must be -100 to 100`)
    }

    for count in ["-1", "10000"] {
      expect_refusal(
        `"refund_years": 3`,
        `"refund_years": ` + count,
        `"rules.refund_years": must be 0 to 9999`,
      )
    }

    for year in ["0", "10000"] {
      expect_refusal("2021", year, `"appeal.year": must be 1 to 9999`)
    }
  })
}

test "a misspelled, missing, repeated or blank field is refused" with scenarios {
  with_tool(() => {
    expect_refusal(
      `"sale"`,
      `"sold"`,
      `"years[5]": line 30: the name at column 44 isn't allowed here`,
    )
    expect_refusal(`, "paid": 1836.57`, "", `"years[1].levies[0].paid": is needed`)
    expect_refusal("1836.57", `0, "paid": 1836.57`, `"years[1].levies[0].paid": appears twice`)
    expect_refusal("County", " ", `"years[0].levies[0].body": can't be blank`)
  })
}

test "a name that's only a direction mark is refused as blank" with scenarios {
  with_tool(() => {
    expect_refusal(
      "County",
      each("\u{200e}", `\u200e`),
      `"years[0].levies[0].body": can't be blank`,
    )
  })
}

test "a case that contradicts itself is refused" with scenarios {
  with_tool(() => {
    expect_refusal(
      "2023",
      "2024",
      `expected the year 2023, but found 2024: list each year from the appeal's, in order`,
    )
    expect_refusal(
      "County",
      "School",
      `"School" is listed twice in 2021: give each of its levies a name of its own`,
    )
  })
}

// An appeal of 2022 that's claimed in `claim_year`, and has one more year.
fn two_years(claim_year: Str, later: Str) -> Text {
  `{"rules": {"cap_percent": 3, "refund_years": 3}, "appeal": {"year": 2022, "claim_year": `
    + claim_year
    + `, "original_taxable_value": 400000, "corrected_market_value": 300000}, "years": [`
    + `{"year": 2022, "market_value": 400000, `
    + `"levies": [{"body": "City", "mills": 10, "paid": 4000}]}, `
    + later
    + "]}"
}

test "a last year that skips one, or misspells its sale, is refused" with scenarios {
  with_tool(() => {
    skipped = `{"year": 2024, "market_value": 450000, `
      + `"levies": [{"body": "City", "mills": 10, "paid": 4243.6}]}`
    expect_refused(
      two_years("2025", skipped),
      "expected the year 2023, but found 2024: list each year from the appeal's, in order",
    )

    sold = `{"year": 2023, "market_value": 450000, "sold": "resetting", `
      + `"levies": [{"body": "City", "mills": 10, "paid": 4500}]}`
    expect_refused(
      two_years("2023", sold),
      `"years[1]": line 1: the name at column 310 isn't allowed here`,
    )
  })
}

const spelling_advice = "spell each body's name one way, and list it once in a year"

test "a levy that's entered again with a stray space isn't refunded twice" with scenarios {
  with_tool(() => {
    expect_refusal(
      `"paid": 2081.50}`,
      `"paid": 2081.50}, {"body": "County ", "mills": 5.0234, "exemption": 50000, "paid": 2081.50}`,
      `"County " in 2023 looks like County: ` + spelling_advice,
    )
  })
}

test "a body's refund isn't split by a year that spells its name another way" with scenarios {
  with_tool(() => {
    expect_refusal(
      `"County", "mills": 4.9734`,
      `"COUNTY", "mills": 4.9734`,
      `"COUNTY" in 2024 looks like County: ` + spelling_advice,
    )
  })
}

// The freeze's example, with each year's levy entered under both names.
fn freeze_listed_as(bodies: [BodyName]) -> Text {
  var case = json.decode<Case>(freeze)
  for edit facts in case.years {
    levy = facts.levies[0]
    facts.levies = bodies.map(body => Levy { ..levy, body })
  }

  json.encode(case)
}

test "a levy isn't refunded twice for a missing space, another hyphen or a colon" with scenarios {
  with_tool(() => {
    (bodies, message): (List<BodyName>, Text) = each(
      (["SD 12", "SD12"], `"SD12" in 2021 looks like "SD 12": ` + spelling_advice),
      (
        ["Miami-Dade", "Miami\u{2011}Dade"],
        "\"Miami\u{2011}Dade\" in 2021 looks like Miami-Dade: {spelling_advice}",
      ),
      (
        ["City", "Total:"],
        `"Total:" in 2021 looks like a bill's total: list only each taxing body's own levy`,
      ),
    )
    expect_refused(freeze_listed_as(bodies), message)
  })
}

test "a bill's total isn't refunded on top of its levies" with scenarios {
  with_tool(() => {
    body = each("Total", "TOTAL ")
    expect_refusal(
      `"paid": 3141.42}`,
      `"paid": 3141.42}, {"body": "BODY", "mills": 12.1734, "paid": 5222.92}`.replace("BODY", body),
      "\"{body}\" in 2023 looks like a bill's total: list only each taxing body's own levy",
    )
  })
}

test "additions with stray zeros don't wipe out the refund" with scenarios {
  with_tool(() => {
    expect_refusal(
      `"additions": 40000`,
      `"additions": 4000000`,
      "the additions in 2023 are above that year's market value: give the value added, not the cost",
    )
  })
}

test "an appeal that contradicts its year is refused, with the reason" with scenarios {
  with_tool(() => {
    expect_refusal(
      `"claim_year": 2026`,
      `"claim_year": 2020`,
      "the claim's year is before the year that was appealed",
    )
    expect_refusal(
      `"original_taxable_value": 400000`,
      `"original_taxable_value": 400001`,
      "the original taxable value is above that year's market value",
    )
    expect_refusal(
      `"market_value": 400000`,
      `"market_value": 400001, "sale": "resetting"`,
      "a sale resets the appeal's year, but the original taxable value isn't the market value",
    )
    expect_refusal("340000", "400001", "the appeal's corrected value is above the original one")
    expect_refusal(
      "340000",
      `340000, "corrected_taxable_value": 340001`,
      "the corrected taxable value is above the corrected market value",
    )
  })
}

test "a decision that can't stand is refused, with its year" with scenarios {
  with_tool(() => {
    expect_refusal(
      `"market_value": 400000`,
      `"market_value": 400000, "decision": {"corrected_market_value": 330000}`,
      "the decision in 2021 is in the appeal's own year: give its values in the appeal",
    )
    expect_refusal(
      "560000",
      `560000, "decision": {"corrected_market_value": 560001}`,
      "the decision in 2024 has a corrected market value above that year's market value",
    )
    expect_refusal(
      "575000",
      `575000, "decision": {"corrected_market_value": 320000, "corrected_taxable_value": 320001}`,
      "the decision in 2025 sets a taxable value above its corrected market value",
    )
    expect_refusal(
      "575000",
      `575000, "decision": {"corrected_taxable_value": 320000}`,
      `"years[4].decision.corrected_market_value": is needed`,
    )
  })
}

test "a freeze that's out of range, isn't whole or is in a later decision is refused"
    with scenarios {
  with_tool(() => {
    for count in ["-1", "10000"] {
      expect_refusal(
        "340000",
        `340000, "freeze_years": ` + count,
        `"appeal.freeze_years": must be 0 to 9999`,
      )
    }

    expect_refusal(
      "340000",
      `340000, "freeze_years": 2.5`,
      `"appeal.freeze_years": must be a whole number`,
    )
    expect_refusal(
      "575000",
      `575000, "decision": {"corrected_market_value": 330000, "freeze_years": 2}`,
      `"years[4].decision": line 26: the name at column 91 isn't allowed here`,
    )
  })
}

test "a case with no years is refused" with scenarios {
  with_tool(() => {
    years = house.cut_text(`"years":`).1 else panic("the example has years")
    expect_refusal(years, "[]}", "there are no years: list at least the year of the appeal")
  })
}

test "a file that can't be read" with scenarios {
  with_tool(() => {
    name = each("x", "missing.json")
    expect run_command(name)
      == CommandResult { exit_code: 2, stderr: "refund: \"{name}\": no such file or folder\n" }
  })
}

test "damaged input is answered or refused" (position: u16, new_byte: u8?, as_json: Bool) {
  var input = copy house.bytes
  index = Int(position) % input.size
  if new_byte is some(byte) { input[index] = byte } else { input.truncate(index) }
  _ = tasks.isolated(
    limits: tasks.Limits { cpu: :total(1s), memory: 1 << 28 },
    () => answer(input, as_json).size catch _ { 0 },
  )
}
