// Compares whole reports with a plain model, which is written from SPEC.md and NOTES.md and calls
// none of the library's functions. It finds values by counting up, so the houses are very cheap.
import ./benefits { Benefit, Cause, Ending, Standing }
import ./cases { Appeal, Case, Levy, Rules, Sale, TaxYear }
import ./amounts { Percent, Rate, Usd }
import ./bills
import ./reports
import ./values

type Small = Int where 0 <= it <= 300
type Tiny = Int where 0 <= it <= 12

table Body | mills_in_thousandths: Int {
  city     | 5_000
  county   | 12_345
  school   | 987_650
}

data DrawnLevy { body: Body, exemption: Tiny, fifths_exempt: Tiny, dimes_paid: Small }

data DrawnYear {
  market_value: Small,
  inflation: Tiny?,
  additions: Tiny,
  sale: Sale?,
  levies: List<DrawnLevy>,
}

data Drawn {
  cap: Tiny,
  refund_years: Tiny,
  years_to_claim: Tiny,
  held_back: Tiny,
  overvalued_by: Small,
  first: DrawnYear,
  later: List<DrawnYear>,
}

fn year_of(drawn: DrawnYear, year: Int) -> TaxYear {
  var levies = List<Levy>()
  for each in drawn.levies {
    if levies.any(levy => levy.body == each.body.name) { continue }
    levies.push(Levy {
      body: each.body.name,
      mills: Rate.units(each.body.mills_in_thousandths * 1000),
      exemption_percent: Percent(each.fifths_exempt % 6 * 20),
      exemption: each.exemption * 10,
      paid: Usd.units(each.dimes_paid * if each.body == :school { 100 } else { 1 }),
    })
  }

  TaxYear {
    year,
    market_value: 400 - drawn.market_value,
    inflation_percent: drawn.inflation.map(rate => Percent(rate - 6)),
    additions: drawn.additions,
    sale: drawn.sale,
    levies,
  }
}

fn case_of(drawn: Drawn) -> Case {
  var years: List<TaxYear> = [year_of(drawn.first, 2000)]
  for at, later in drawn.later { years.push(year_of(later, 2001 + at)) }
  market = years[0].market_value
  Case {
    rules: Rules { cap_percent: Percent(drawn.cap), refund_years: drawn.refund_years },
    appeal: Appeal {
      year: 2000,
      claim_year: 2000 + drawn.years_to_claim,
      original_taxable_value: market
        - if drawn.first.sale == :resetting { 0 } else { drawn.held_back },
      corrected_market_value: max(market - drawn.overvalued_by, 0),
    },
    years,
  }
}

// The taxable value in the year at `at`, given the value in the year of the appeal.
fn model_value(case: Case, start: Int, at: Int) -> Int {
  if at == 0 { return start }
  facts = case.years[at]
  if facts.sale == :resetting { return facts.market_value }

  var percent = case.rules.cap_percent.units / 10_000
  if facts.inflation_percent is some(rate) { percent = min(percent, rate.units / 10_000) }
  hundredths = model_value(case, start, at - 1) * (100 + percent) + facts.additions * 100
  var value = 0
  while value < facts.market_value and (value + 1) * 100 <= hundredths { value += 1 }
  value
}

fn model_cents(value: Int, levy: Levy) -> Int {
  taxed = value * (100 - levy.exemption_percent.units / 10_000) / 100 - levy.exemption
  if taxed < 0 { return 0 }
  billionths = taxed * levy.mills.units
  billionths / 10_000_000 + if billionths % 10_000_000 >= 5_000_000 { 1 } else { 0 }
}

// The saving's refunded, unpaid and too old cents.
fn model_saving(levy: Levy, original: Int, corrected: Int, is_too_old: Bool) -> (Int, Int, Int) {
  (billed, owed) = (model_cents(original, levy), model_cents(corrected, levy))
  if is_too_old { return (0, 0, billed - owed) }
  if levy.paid.units >= billed { return (billed - owed, 0, 0) }
  if levy.paid.units <= owed { return (0, billed - owed, 0) }
  (levy.paid.units - owed, billed - levy.paid.units, 0)
}

fn cents(saving: bills.Saving) -> (Int, Int, Int) {
  (saving.refund.units, saving.unpaid.units, saving.too_old.units)
}

fn added(parts: [(Int, Int, Int)]) -> (Int, Int, Int) {
  (parts.sum(part => part.0), parts.sum(part => part.1), parts.sum(part => part.2))
}

test "a report matches the model" (drawn: Drawn) {
  case = case_of(drawn)
  report = reports.rebuild(case)
  expect report.years.size == case.years.size

  on_roll = case.appeal.original_taxable_value
  var lines = List<(Text, (Int, Int, Int))>(), benefit: Benefit? = none, gap = 0
  for at, facts in case.years {
    original = model_value(case, on_roll, at)
    corrected = model_value(case, min(on_roll, case.appeal.corrected_market_value), at)
    rebuilt = report.years[at]
    expect rebuilt.taxable_value == values.Values { original, corrected }

    is_too_old = drawn.years_to_claim - at > drawn.refund_years
    savings = facts.levies.map(levy => model_saving(levy, original, corrected, is_too_old))
    expect rebuilt.bills.map(bill => cents(bill.saving)) == savings
    expect cents(rebuilt.total) == added(savings)
    for position, levy in facts.levies { lines.push((levy.body, savings[position])) }

    gap = original - corrected
    if benefit is none and gap == 0 {
      cause: Cause = if facts.sale == :resetting {
        :sale
      } else if original == facts.market_value {
        :market_value
      } else {
        :rounding
      }

      benefit = if at == 0 { :never_began } else { :ends(Ending { year: facts.year, cause }) }
    }
  }

  expect report.benefit
    == (benefit else :continues(Standing { year: 2000 + drawn.later.size, gap }))
  expect cents(report.total) == added(lines.map(line => line.1))
  by_body = lines.group_by(line => line.0)
  expect report.bodies.keys() == by_body.keys()
  for body, total in report.bodies {
    expect cents(total) == added(by_body[body].map(line => line.1))
  }
}
