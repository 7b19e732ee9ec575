// The command's wording for each kind of case that it refuses.
import json
import server/scenarios { CommandResult }
import ./cases { BodyName, Case, Levy }
import ./main { house, run_on }

with scenarios

fn expect_refused(case: Str, message: Str) {
  expect run_on(case, "") == CommandResult { exit_code: 1, stderr: "refund: {message}\n" }
}

// Expects the example to be refused once a part of it is replaced.
fn expect_edit_refused(part: Str, replacement: Str, message: Str) {
  expect_refused(house.replace(part, replacement), message)
}

// ---- Fields ----

test "a number that's out of range or too exact is refused, with its place" {
  expect_edit_refused("455000", "-1", `"years[1].market_value": must be 0 to 1000000000000`)
  expect_edit_refused("5.0734", "1000.1", `"years[1].levies[0].mills": must be 0 to 1000`)
  expect_edit_refused(
    "1836.57",
    "1836.575",
    `"years[1].levies[0].paid": must have at most 2 digits after the point`,
  )
  expect_edit_refused("1836.57", "-0.01", `"years[1].levies[0].paid": must be 0 to 1000000000000`)
}

test "a year or a percent that's just out of range is refused" {
  for cap in ["-0.0001", "100.0001"] {
    expect_edit_refused(
      `"cap_percent": 3`,
      `"cap_percent": ` + cap,
      `"rules.cap_percent": must be 0 to 100`,
    )
  }

  for rate in ["-100.0001", "100.0001"] {
    expect_edit_refused("2.4", rate, `"years[3].inflation_percent": must be -100 to 100`)
  }

  for count in ["-1", "10000"] {
    expect_edit_refused(
      `"refund_years": 3`,
      `"refund_years": ` + count,
      `"rules.refund_years": must be 0 to 9999`,
    )
  }

  for year in ["0", "10000"] {
    expect_edit_refused("2021", year, `"appeal.year": must be 1 to 9999`)
  }
}

test "a freeze that's out of range, isn't whole or is in a later decision is refused" {
  for count in ["-1", "10000"] {
    expect_edit_refused(
      "340000",
      `340000, "freeze_years": ` + count,
      `"appeal.freeze_years": must be 0 to 9999`,
    )
  }

  expect_edit_refused(
    "340000",
    `340000, "freeze_years": 2.5`,
    `"appeal.freeze_years": must be a whole number`,
  )
  expect_edit_refused(
    "575000",
    `575000, "decision": {"corrected_market_value": 330000, "freeze_years": 2}`,
    `"years[4].decision": line 26: the name at column 91 isn't allowed here`,
  )
}

test "a misspelled, missing, repeated or blank field is refused" {
  expect_edit_refused(
    `"sale"`,
    `"sold"`,
    `"years[5]": line 30: the name at column 44 isn't allowed here`,
  )
  expect_edit_refused(`, "paid": 1836.57`, "", `"years[1].levies[0].paid": is needed`)
  expect_edit_refused("1836.57", `0, "paid": 1836.57`, `"years[1].levies[0].paid": appears twice`)
  expect_edit_refused("County", " ", `"years[0].levies[0].body": can't be blank`)
}

test "a name that's only a direction mark is refused as blank" {
  expect_edit_refused(
    "County",
    each("\u{200e}", `\u200e`),
    `"years[0].levies[0].body": can't be blank`,
  )
}

// ---- Years, the appeal and decisions ----

test "a case with no years is refused" {
  years = house.cut_text(`"years":`).1 else panic("the example has years")
  expect_edit_refused(years, "[]}", "there are no years: list at least the year of the appeal")
}

test "a case that contradicts itself is refused" {
  expect_edit_refused(
    "2023",
    "2024",
    `expected the year 2023, but found 2024: list each year from the appeal's, in order`,
  )
  expect_edit_refused(
    "County",
    "School",
    `"School" is listed twice in 2021: give each of its levies a name of its own`,
  )
}

// An appeal of 2022 that's claimed in `claim_year`, and has one more year.
fn two_years(claim_year: Str, later: Str) -> Text {
  `{"rules": {"cap_percent": 3, "refund_years": 3}, "appeal": {"year": 2022, "claim_year": `
    + claim_year
    + `, "original_taxable_value": 400000, "corrected_market_value": 300000}, "years": [`
    + `{"year": 2022, "market_value": 400000, `
    + `"levies": [{"body": "City", "mills": 10, "paid": 4000}]}, `
    + later
    + "]}"
}

test "a last year that skips one, or misspells its sale, is refused" {
  skipped = `{"year": 2024, "market_value": 450000, `
    + `"levies": [{"body": "City", "mills": 10, "paid": 4243.6}]}`
  expect_refused(
    two_years("2025", skipped),
    "expected the year 2023, but found 2024: list each year from the appeal's, in order",
  )

  sold = `{"year": 2023, "market_value": 450000, "sold": "resetting", `
    + `"levies": [{"body": "City", "mills": 10, "paid": 4500}]}`
  expect_refused(
    two_years("2023", sold),
    `"years[1]": line 1: the name at column 310 isn't allowed here`,
  )
}

test "additions with stray zeros don't wipe out the refund" {
  expect_edit_refused(
    `"additions": 40000`,
    `"additions": 4000000`,
    "the additions in 2023 are above that year's market value: give the value added, not the cost",
  )
}

test "an appeal that contradicts its year is refused, with the reason" {
  expect_edit_refused(
    `"claim_year": 2026`,
    `"claim_year": 2020`,
    "the claim's year is before the year that was appealed",
  )
  expect_edit_refused(
    `"original_taxable_value": 400000`,
    `"original_taxable_value": 400001`,
    "the original taxable value is above that year's market value",
  )
  expect_edit_refused(
    `"market_value": 400000`,
    `"market_value": 400001, "sale": "resetting"`,
    "a sale resets the appeal's year, but the original taxable value isn't the market value",
  )
  expect_edit_refused("340000", "400001", "the appeal's corrected value is above the original one")
  expect_edit_refused(
    "340000",
    `340000, "corrected_taxable_value": 340001`,
    "the corrected taxable value is above the corrected market value",
  )
}

test "a decision that can't stand is refused, with its year" {
  expect_edit_refused(
    `"market_value": 400000`,
    `"market_value": 400000, "decision": {"corrected_market_value": 330000}`,
    "the decision in 2021 is in the appeal's own year: give its values in the appeal",
  )
  expect_edit_refused(
    "560000",
    `560000, "decision": {"corrected_market_value": 560001}`,
    "the decision in 2024 has a corrected market value above that year's market value",
  )
  expect_edit_refused(
    "575000",
    `575000, "decision": {"corrected_market_value": 320000, "corrected_taxable_value": 320001}`,
    "the decision in 2025 sets a taxable value above its corrected market value",
  )
  expect_edit_refused(
    "575000",
    `575000, "decision": {"corrected_taxable_value": 320000}`,
    `"years[4].decision.corrected_market_value": is needed`,
  )
}

// ---- Bodies' names ----

const spelling_advice = "spell each body's name one way, and list it once in a year"

test "a levy that's entered again with a stray space isn't refunded twice" {
  expect_edit_refused(
    `"paid": 2081.50}`,
    `"paid": 2081.50}, {"body": "County ", "mills": 5.0234, "exemption": 50000, "paid": 2081.50}`,
    `"County " in 2023 looks like County: ` + spelling_advice,
  )
}

test "a body's refund isn't split by a year that spells its name another way" {
  expect_edit_refused(
    `"County", "mills": 4.9734`,
    `"COUNTY", "mills": 4.9734`,
    `"COUNTY" in 2024 looks like County: ` + spelling_advice,
  )
}

const freeze: Str = embed "../examples/freeze.json"

// The freeze's example, with each year's levy entered under both names.
fn freeze_listed_as(bodies: [BodyName]) -> Text {
  var case = json.decode<Case>(freeze)
  for edit facts in case.years {
    levy = facts.levies[0]
    facts.levies = bodies.map(body => Levy { ..levy, body })
  }

  json.encode(case)
}

test "a levy isn't refunded twice for a missing space, another hyphen or a colon" {
  (bodies, message): (List<BodyName>, Text) = each(
    (["SD 12", "SD12"], `"SD12" in 2021 looks like "SD 12": ` + spelling_advice),
    (
      ["Miami-Dade", "Miami\u{2011}Dade"],
      "\"Miami\u{2011}Dade\" in 2021 looks like Miami-Dade: {spelling_advice}",
    ),
    (
      ["City", "Total:"],
      `"Total:" in 2021 looks like a bill's total: list only each taxing body's own levy`,
    ),
  )
  expect_refused(freeze_listed_as(bodies), message)
}

test "a bill's total isn't refunded on top of its levies" {
  body = each("Total", "TOTAL ")
  expect_edit_refused(
    `"paid": 3141.42}`,
    `"paid": 3141.42}, {"body": "BODY", "mills": 12.1734, "paid": 5222.92}`.replace("BODY", body),
    "\"{body}\" in 2023 looks like a bill's total: list only each taxing body's own levy",
  )
}
