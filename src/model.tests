// Compares whole reports with a plain model, which is written from SPEC.md and NOTES.md and calls
// none of the library's functions.
import json
import ./benefits { Benefit, Cause, Ending, Standing }
import ./cases { Appeal, Case, Decision, Levy, Rules, Sale, TaxYear }
import ./amounts { Mills, Percent, Usd }
import ./bills
import ./problems { Problem }
import ./reports
import ./statements
import ./values

type Small = Int where 0 <= it <= 300
type Tiny = Int where 0 <= it <= 12
type TenThousandths = Int where 0 <= it <= 9999

// A shed's values often tie or round together, and the largest property tries the arithmetic.
table Property | top_value: Int {
  shed         | 400
  house        | 765_433
  tower        | 987_654_321
  largest      | 1_000_000_000_000
}

// Amounts are drawn for a shed, and scaled up to the property.
fn Property.scaled(self, amount: Int) -> Int { amount * @top_value / 400 }

table Body | mills: Mills {
  city     | 5
  county   | 12.345
  water    | 0.123457
  school   | 987.65
}

data DrawnPercent { whole: Tiny, fraction: TenThousandths? }

fn DrawnPercent.percent(self) -> Percent { Percent.units(@whole * 10_000 + (@fraction else 0)) }

data DrawnLevy {
  body: Body,
  exemption: Tiny,
  fifths_exempt: Tiny,
  more_exempt: DrawnPercent?,
  dimes_paid: Small,
}

// Each is how far a value is below the highest that's allowed.
data DrawnDecision { market_cut: Small, taxable_cut: Small? }

data DrawnYear {
  market_value: Small,
  inflation: DrawnPercent?,
  additions: Tiny,
  sale: Sale?,
  decision: DrawnDecision?,  // unused in the appeal's year
  levies: List<DrawnLevy>,
}

data Drawn {
  cap: DrawnPercent,
  refund_years: Tiny,
  years_to_claim: Tiny,
  held_back: Tiny,
  overvalued_by: Small,
  lowered_by_decision: Small?,  // from the highest taxable value that a decision could set
  freeze_years: Tiny?,
  first: DrawnYear,
  later: List<DrawnYear>,
}

fn levy_of(drawn: DrawnLevy, property: Property) -> Levy {
  exempt = Percent(drawn.fifths_exempt % 6 * 20) + (drawn.more_exempt?.percent() else 0)
  Levy {
    body: drawn.body.name,
    mills: drawn.body.mills,
    exemption_percent: min(exempt, 100),
    exemption: property.scaled(drawn.exemption * 10),
    paid: Usd.units(
      property.scaled(drawn.dimes_paid * if drawn.body == :school { 100 } else { 1 })
    ),
  }
}

fn year_of(drawn: DrawnYear, property: Property, year: Int) -> TaxYear {
  var levies = List<Levy>()
  for each in drawn.levies {
    if levies.any(levy => levy.body == each.body.name) { continue }
    levies.push(levy_of(each, property))
  }

  TaxYear {
    year,
    market_value: property.scaled(400 - drawn.market_value),
    inflation_percent: drawn.inflation.map(rate => rate.percent() - 6),
    additions: property.scaled(drawn.additions),
    sale: drawn.sale,
    levies,
  }
}

fn decision_of(drawn: DrawnDecision, property: Property, market_value: Int) -> Decision {
  proved = max(market_value - property.scaled(drawn.market_cut), 0)
  Decision {
    corrected_market_value: proved,
    corrected_taxable_value: drawn.taxable_cut.map(cut => max(proved - property.scaled(cut), 0)),
  }
}

fn case_of(drawn: Drawn, property: Property) -> Case {
  var years: List<TaxYear> = [year_of(drawn.first, property, 2000)]
  for at, later in drawn.later {
    facts = year_of(later, property, 2001 + at)
    decision = later.decision.map(won => decision_of(won, property, facts.market_value))
    years.push(TaxYear { ..facts, decision })
  }

  market = years[0].market_value
  on_roll = market
    - if drawn.first.sale == :resetting { 0 } else { property.scaled(drawn.held_back) }
  proved_market = max(market - property.scaled(drawn.overvalued_by), 0)
  ceiling = min(on_roll, proved_market)
  decided = drawn.lowered_by_decision.map(amount => max(ceiling - property.scaled(amount), 0))
  Case {
    rules: Rules { cap_percent: drawn.cap.percent(), refund_years: drawn.refund_years },
    appeal: Appeal {
      year: 2000,
      claim_year: 2000 + drawn.years_to_claim,
      original_taxable_value: on_roll,
      corrected_market_value: proved_market,
      corrected_taxable_value: decided,
      freeze_years: drawn.freeze_years else 0,
    },
    years,
  }
}

// A case with a 101st later decision has to be refused. It's then tried with just the first 100.
fn checked_case_of(drawn: Drawn, property: Property) -> Case {
  case = case_of(drawn, property)
  decided = case.years.filter(facts => facts.decision is not none)
  extra = decided.get(100) else return case
  expect reports.rebuild(case) fails Problem.too_many_decisions(extra.year)
  without_decisions(case, extra.year - case.appeal.year)
}

// The appeal year's taxable value, once it's corrected.
fn model_start(appeal: Appeal) -> Int {
  if appeal.corrected_taxable_value is some(decided) { return decided }
  min(appeal.original_taxable_value, appeal.corrected_market_value)
}

// The taxable value on the roll, in the year at `at`.
fn model_original(case: Case, at: Int) -> Int {
  if at == 0 { return case.appeal.original_taxable_value }
  model_next(case, model_original(case, at - 1), case.years[at])
}

// The years that the appeal freezes stop short of the first later sale that resets the value.
fn model_is_frozen(case: Case, year: Int) -> Bool {
  won = case.appeal.year
  won < year <= won + case.appeal.freeze_years
    and not case.years.any(facts => facts.sale == :resetting and won < facts.year <= year)
}

fn model_corrected(case: Case, at: Int) -> Int {
  if at == 0 { return model_start(case.appeal) }
  previous = model_corrected(case, at - 1)
  var value = model_next(case, previous, case.years[at])
  most = previous + case.years[at].additions
  if model_is_frozen(case, case.years[at].year) and most < value { value = most }
  if case.years[at].decision is some(won) {
    if won.corrected_market_value < value { value = won.corrected_market_value }
    if won.corrected_taxable_value is some(decided) and decided < value { value = decided }
  }

  value
}

fn model_market(case: Case, at: Int) -> Int {
  if at == 0 { return case.appeal.corrected_market_value }
  if case.years[at].decision is some(won) { return won.corrected_market_value }
  case.years[at].market_value
}

fn model_next(case: Case, previous: Int, facts: TaxYear) -> Int {
  if facts.sale == :resetting { return facts.market_value }

  var rise: Int = case.rules.cap_percent.units
  if facts.inflation_percent is some(rate) { rise = min(rise, rate.units) }
  millionths = previous * (1_000_000 + rise) + facts.additions * 1_000_000

  // It counts up a digit at a time, so that it shares no rounding with the library.
  var value = 0
  for place in reverse 0..13 {
    step = Int(10).pow(place)
    while value + step <= facts.market_value and (value + step) * 1_000_000 <= millionths {
      value += step
    }
  }

  value
}

fn model_cents(value: Int, levy: Levy) -> Int {
  taxed = value - (value * levy.exemption_percent.units).ceil_div(1_000_000) - levy.exemption
  if taxed < 0 { return 0 }
  billionths = i128(taxed) * levy.mills.units
  Int(billionths / 10_000_000) + if billionths % 10_000_000 >= 5_000_000 { 1 } else { 0 }
}

// The saving's refunded, unpaid and too old cents.
fn model_saving(levy: Levy, original: Int, corrected: Int, is_too_old: Bool) -> (Int, Int, Int) {
  (billed, owed) = (model_cents(original, levy), model_cents(corrected, levy))
  if is_too_old { return (0, 0, billed - owed) }
  if levy.paid.units >= billed { return (billed - owed, 0, 0) }
  if levy.paid.units <= owed { return (0, billed - owed, 0) }
  (levy.paid.units - owed, billed - levy.paid.units, 0)
}

fn cents(saving: bills.Saving) -> (Int, Int, Int) {
  (saving.refund.units, saving.unpaid.units, saving.too_old.units)
}

fn added(parts: [(Int, Int, Int)]) -> (Int, Int, Int) {
  (parts.sum(part => part.0), parts.sum(part => part.1), parts.sum(part => part.2))
}

// `history` has each year's higher and lower taxable value.
fn model_benefit(case: Case, history: [(Int, Int)]) -> Benefit {
  var benefit: Benefit = :never_began
  for at, (higher, lower) in history {
    facts = case.years[at]
    if higher > lower {
      benefit = :continues(Standing { year: facts.year, gap: higher - lower })
    } else if benefit is :continues(_) {
      cause: Cause = if facts.sale == :resetting {
        :sale
      } else if higher == model_market(case, at) {
        :market_value
      } else {
        :rounding
      }

      benefit = :ends(Ending { year: facts.year, cause })
    }
  }

  benefit
}

fn expect_model_report(case: Case) {
  report = reports.rebuild(case)
  expect report.years.size == case.years.size

  var lines = List<(Text, (Int, Int, Int))>(), history = List<(Int, Int)>()
  for at, facts in case.years {
    original = model_original(case, at)
    corrected = model_corrected(case, at)
    rebuilt = report.years[at]
    expect rebuilt.taxable_value == values.Values { original, corrected }
    expect rebuilt.market_value == model_market(case, at)

    is_too_old = case.appeal.claim_year - facts.year > case.rules.refund_years
    savings = facts.levies.map(levy => model_saving(levy, original, corrected, is_too_old))
    expect rebuilt.bills.map(bill => cents(bill.saving)) == savings
    expect cents(rebuilt.total) == added(savings)
    for position, levy in facts.levies { lines.push((levy.body, savings[position])) }
    history.push((original, corrected))
  }

  expect report.benefit == model_benefit(case, history)
  expect cents(report.total) == added(lines.map(line => line.1))
  by_body = lines.group_by(line => line.0)
  expect report.bodies.keys() == by_body.keys()
  for body, total in report.bodies {
    expect cents(total) == added(by_body[body].map(line => line.1))
  }
}

test "a report matches the model" (drawn: Drawn) {
  for property in Property.all { expect_model_report(checked_case_of(drawn, property)) }
}

// The case without its decisions from the year at `first` on. The appeal stays.
fn without_decisions(case: Case, first: Size) -> Case {
  var shorter = copy case
  for edit facts in shorter.years[first..] { facts.decision = none }
  shorter
}

// The total's cents, if `taxable` has each year's corrected value.
fn model_total(case: Case, taxable: [Int]) -> (Int, Int, Int) {
  var parts = List<(Int, Int, Int)>()
  for at, facts in case.years {
    original = model_original(case, at)
    is_too_old = not is_in_time(case, facts.year)
    for levy in facts.levies {
      parts.push(model_saving(levy, original, taxable[at], is_too_old))
    }
  }

  added(parts)
}

fn expect_model_shares(case: Case) {
  count = case.years.size
  var expected = List<(Int, (Int, Int, Int), Benefit)>()
  var before = List.filled_by(count, at => model_original(case, at))
  for position, facts in case.years {
    if facts.year != case.appeal.year and facts.decision is none { continue }
    so_far = without_decisions(case, position + 1)
    after = List.filled_by(count, at => model_corrected(so_far, at))
    (more, less) = (model_total(case, after), model_total(case, before))
    benefit = model_benefit(so_far, List.filled_by(count, at => (before[at], after[at])))
    expected.push((facts.year, (more.0 - less.0, more.1 - less.1, more.2 - less.2), benefit))
    before = after
  }

  report = reports.rebuild(case)
  expect report.decisions.map(share => (Int(share.year), cents(share.saving), share.benefit))
    == expected

  parts = report.decisions.map(share => cents(share.saving))
  expect added(parts) == cents(report.total)
  expect parts.all(part => part.0 >= 0 and part.1 >= 0 and part.2 >= 0)
}

test "each decision's share matches the model, and they add up" (drawn: Drawn) {
  for property in Property.all { expect_model_shares(checked_case_of(drawn, property)) }
}

test "winning later years changes no earlier year, and no earlier share" (drawn: Drawn) {
  for property in Property.all {
    case = checked_case_of(drawn, property)
    report = reports.rebuild(case)
    for first in 1..case.years.size {
      earlier = reports.rebuild(without_decisions(case, first))
      expect report.years[..first] == earlier.years[..first]
      expect report.decisions[..earlier.decisions.size] == earlier.decisions
    }
  }
}

test "a longer freeze lowers no refund, and keeps the original values and the first year" (
  drawn: Drawn,
  more_years: Tiny,
) {
  for property in Property.all {
    var case = checked_case_of(drawn, property)
    shorter = reports.rebuild(case)
    case.appeal.freeze_years += more_years
    longer = reports.rebuild(case)
    expect longer.years[0] == shorter.years[0]
    for at, rebuilt in longer.years {
      expect rebuilt.taxable_value.original == shorter.years[at].taxable_value.original
      expect rebuilt.total.refund >= shorter.years[at].total.refund
    }
  }
}

// Drawn levies often refund nothing. With this one, each dollar of a gap is a dollar of refund.
fn with_every_gap_refunded(take case: Case) -> Case {
  levy = Levy { body: "city", mills: 1000, paid: 1_000_000_000_000 }
  for edit facts in case.years { facts.levies = [levy] }
  case
}

fn expect_lost_years_asked_for(case: Case) {
  years = case.years.filter(facts => facts.year <= case.appeal.claim_year)
  for kept in 1..years.size {
    whole = reports.rebuild(without_decisions(Case { ..case, years }, kept))
    stopped = reports.rebuild(Case { ..case, years: years[..kept] })
    asked_for =
      stopped.to_check.filter(doubt => doubt is :year_not_given(_)).map(doubt => doubt.year())
    added = whole.years.filter(rebuilt => asked_for.has(rebuilt.year))
    expect stopped.total.refund.units + added.sum(rebuilt => rebuilt.total.refund.units)
      == whole.total.refund.units
  }
}

test "wherever a case stops, it asks for each year up to the claim's that has a refund" (
  drawn: Drawn,
) {
  // An appeal that lowers nothing in its own year is seldom drawn.
  for tried in [drawn, Drawn { ..drawn, overvalued_by: 0, lowered_by_decision: none }] {
    for property in Property.all {
      expect_lost_years_asked_for(with_every_gap_refunded(checked_case_of(tried, property)))
    }
  }
}

// The seller's refund is that of the case as it stood before the sale.
fn expect_sellers_refunds_pointed_out(case: Case) {
  report = reports.rebuild(case)
  var expected = List<Text>()
  for at in 1..case.years.size {
    if case.years[at].sale != :resetting { continue }
    sellers = reports.rebuild(Case { ..case, years: case.years[..at] }).total.refund
    if 0 < sellers < report.total.refund {
      expected.push("{case.years[at].year}: ${sellers.text().with_commas()}")
    }
  }

  text = statements.statement(report)
  lines = text.lines().filter(line => line.ends_with("may be another owner's."))
  expect lines.map(line => "{line.cut_text(" of the refund").0}") == expected
}

test "wherever the refund may be more than one owner's, the statement gives the sellers' part" (
  drawn: Drawn,
) {
  for property in Property.all {
    case = checked_case_of(drawn, property)
    expect_sellers_refunds_pointed_out(case)
    expect_sellers_refunds_pointed_out(with_every_gap_refunded(case))
  }
}

// One thing to check, as the JSON has it and as the statement words it.
data Pointed { entry: Text, line: Text }

fn pointed(kind: Str, year: Int, fields: Str, words: Str) -> Pointed {
  Pointed { entry: "\{\"kind\":\"{kind}\",\"year\":{year}{fields}\}", line: "{year}: {words}.\n" }
}

fn model_gap(case: Case, at: Int) -> Int { model_original(case, at) - model_corrected(case, at) }

fn is_in_time(case: Case, year: Int) -> Bool {
  case.appeal.claim_year - year <= case.rules.refund_years
}

fn could_refund(case: Case, at: Int) -> Bool {
  is_in_time(case, case.years[at].year) and model_gap(case, at) > 0
}

// The positions of the years that a body is missing from.
fn years_missing(case: Case, body: Str) -> List<Int> {
  var missed = List<Int>()
  for at, facts in case.years {
    if facts.levies.is_empty() or facts.levies.any(levy => levy.body == body) { continue }
    if could_refund(case, at) { missed.push(at) }
  }

  missed
}

// The cents that are refunded for the year at `at`.
fn model_refund(case: Case, at: Int) -> Int {
  facts = case.years[at]
  (original, corrected) = (model_original(case, at), model_corrected(case, at))
  is_too_old = not is_in_time(case, facts.year)
  facts.levies.sum(levy => model_saving(levy, original, corrected, is_too_old).0)
}

fn model_to_check(case: Case) -> List<Pointed> {
  var bodies = List<Text>()
  for facts in case.years {
    for levy in facts.levies { bodies.push_unique(levy.body) }
  }

  var found = List<Pointed>()
  refunds = List.filled_by(case.years.size, at => model_refund(case, at))
  for at, facts in case.years {
    before = Usd.units(refunds[..at].sum())
    if facts.sale == :resetting and before > 0 and refunds[at..].sum() > 0 {
      words = "${before.text().with_commas()} of the refund is from before this year's sale, "
        + "and may be another owner's"
      found.push(pointed("refund_spans_sale", facts.year, ",\"refund_before\":{before}", words))
    }

    stands = model_corrected(case, at)
    if facts.decision?.corrected_taxable_value is some(decided) and decided > stands {
      words = "the decision sets the taxable value at ${decided.with_commas()}, "
        + "but it's already ${stands.with_commas()}"
      found.push(pointed("set_value_not_used", facts.year, ",\"set_value\":{decided}", words))
    }

    for levy in facts.levies {
      billed = Usd.units(model_cents(model_original(case, at), levy))
      if levy.paid == billed { continue }
      start = "{levy.body} was paid ${levy.paid.text().with_commas()}"
      fields = ",\"body\":\"{levy.body}\""
      if levy.paid.units == model_cents(stands, levy) {
        words = "{start}, its corrected tax, so this saving may already have been given"
        found.push(pointed("paid_as_corrected", facts.year, fields, words))
      } else {
        words = "{start}, but its original tax works out to ${billed.text().with_commas()}"
        found.push(pointed("payment_differs", facts.year, fields, words))
      }
    }

    if could_refund(case, at) and facts.levies.is_empty() {
      words = "the taxable value is lower, but no levies were given"
      found.push(pointed("no_levies", facts.year, "", words))
    }

    for body in bodies {
      missed = years_missing(case, body)
      if missed.first() != at { continue }
      later = missed.size - 1
      words = "no levy was given for {body}"
        + if later == 0 {
          ""
        } else {
          ", nor in {later} later year{if later == 1 { "" } else { "s" }}"
        }

      fields = ",\"body\":\"{body}\",\"later_years\":{later}"
      found.push(pointed("missing_body", facts.year, fields, words))
    }
  }

  for year in case.appeal.year + case.years.size..=case.appeal.claim_year {
    if not is_in_time(case, year) { continue }
    if model_gap(case, case.years.size - 1) > 0 {
      words = "the benefit may have lasted, but this year wasn't given"
      found.push(pointed("year_not_given", year, "", words))
    } else if model_is_frozen(case, case.appeal.year + case.years.size) {
      words = "the freeze may lower the value, but this year wasn't given"
      found.push(pointed("year_not_given", year, "", words))
    }
  }

  found
}

fn expect_model_to_check(case: Case) {
  expected = model_to_check(case)
  report = reports.rebuild(case)
  lines = statements.statement(report).cut_text("\nTo check\n").1 else ""
  expect lines == expected.map(each => each.line).join("")

  written = json.encode(report)
  expect written.cut_text(`,"to_check":`).1 == "[{expected.map(each => each.entry).join(",")}]\}"
  expect json.decode_strict<reports.Report>(written) == report
}

test "the statement, the JSON and the library point out just what the model does" (drawn: Drawn) {
  for property in Property.all {
    case = checked_case_of(drawn, property)
    expect_model_to_check(case)
    expect_model_to_check(with_every_gap_refunded(case))
  }
}

// Each of these bodies has reissued all of its bills, and been paid in full.
fn with_bills_reissued(take case: Case, bodies: [Body]) -> Case {
  corrected = List.filled_by(case.years.size, at => model_corrected(case, at))
  for at, edit facts in case.years {
    for edit levy in facts.levies {
      if bodies.any(body => body.name == levy.body) {
        levy.paid = Usd.units(model_cents(corrected[at], levy))
      }
    }
  }

  case
}

test "each saving that a reissued bill has given is pointed out as that, and not as a mismatch" (
  drawn: Drawn,
  reissuing: List<Body>,
) {
  for property in Property.all {
    case = with_bills_reissued(checked_case_of(drawn, property), reissuing)
    expect_model_to_check(case)

    report = reports.rebuild(case)
    lowered =
      report.years.flat_map(each => each.bills.filter(bill => bill.saving != bills.Saving {}))
    lines = statements.statement(report).lines().map(line => "{line}")
    for body in reissuing {
      given = lowered.count(bill => bill.body == body.name)
      payments = lines.filter(line => line.contains(": {body.name} was paid"))
      expect payments.size == given
      expect payments.all(line => line.ends_with("may already have been given."))
    }
  }
}
