// A plain model of the rules, which properties.tests compares reports with. It's written from
// SPEC.md, README.md and NOTES.md, and calls none of the library's functions.
import ./amounts { Usd }
import ./benefits { Benefit, Cause, Ending, Standing }
import ./cases { Appeal, Case, Levy, TaxYear }

// ---- Values ----

// The appeal year's taxable value, once it's corrected.
fn model_start(appeal: Appeal) -> Int {
  if appeal.corrected_taxable_value is some(decided) { return decided }
  min(appeal.original_taxable_value, appeal.corrected_market_value)
}

// The taxable value on the roll, in the year at `at`.
pub fn model_original(case: Case, at: Int) -> Int {
  if at == 0 { return case.appeal.original_taxable_value }
  model_next(case, model_original(case, at - 1), case.years[at])
}

// The years that the appeal freezes stop short of the first later sale that resets the value.
fn model_is_frozen(case: Case, year: Int) -> Bool {
  won = case.appeal.year
  won < year <= won + case.appeal.freeze_years
    and not case.years.any(facts => facts.sale == :resetting and won < facts.year <= year)
}

pub fn model_corrected(case: Case, at: Int) -> Int {
  if at == 0 { return model_start(case.appeal) }
  previous = model_corrected(case, at - 1)
  var value = model_next(case, previous, case.years[at])
  most = previous + case.years[at].additions
  if model_is_frozen(case, case.years[at].year) and most < value { value = most }
  if case.years[at].decision is some(won) {
    if won.corrected_market_value < value { value = won.corrected_market_value }
    if won.corrected_taxable_value is some(decided) and decided < value { value = decided }
  }

  value
}

pub fn model_corrected_values(case: Case) -> List<Int> {
  List.filled_by(case.years.size, at => model_corrected(case, at))
}

pub fn model_market(case: Case, at: Int) -> Int {
  if at == 0 { return case.appeal.corrected_market_value }
  if case.years[at].decision is some(won) { return won.corrected_market_value }
  case.years[at].market_value
}

fn model_next(case: Case, previous: Int, facts: TaxYear) -> Int {
  if facts.sale == :resetting { return facts.market_value }

  var rise: Int = case.rules.cap_percent.units
  if facts.inflation_percent is some(rate) { rise = min(rise, rate.units) }
  millionths = previous * (1_000_000 + rise) + facts.additions * 1_000_000

  // It counts up a digit at a time, so that it shares no rounding with the library.
  var value = 0
  for place in reverse 0..13 {
    step = Int(10).pow(place)
    while value + step <= facts.market_value and (value + step) * 1_000_000 <= millionths {
      value += step
    }
  }

  value
}

fn model_gap(case: Case, at: Int) -> Int { model_original(case, at) - model_corrected(case, at) }

// ---- Money ----

pub fn model_cents(value: Int, levy: Levy) -> Int {
  taxed = value - (value * levy.exemption_percent.units).ceil_div(1_000_000) - levy.exemption
  if taxed < 0 { return 0 }
  billionths = i128(taxed) * levy.mills.units
  Int(billionths / 10_000_000) + if billionths % 10_000_000 >= 5_000_000 { 1 } else { 0 }
}

// A saving's refunded, unpaid and too old cents.
pub type Cents = (Int, Int, Int)

fn model_saving(levy: Levy, original: Int, corrected: Int, is_too_old: Bool) -> Cents {
  (billed, owed) = (model_cents(original, levy), model_cents(corrected, levy))
  if is_too_old { return (0, 0, billed - owed) }
  if levy.paid.units >= billed { return (billed - owed, 0, 0) }
  if levy.paid.units <= owed { return (0, billed - owed, 0) }
  (levy.paid.units - owed, billed - levy.paid.units, 0)
}

pub fn added(parts: [Cents]) -> Cents {
  (parts.sum(part => part.0), parts.sum(part => part.1), parts.sum(part => part.2))
}

fn is_in_time(case: Case, year: Int) -> Bool {
  case.appeal.claim_year - year <= case.rules.refund_years
}

// The saving on each levy of the year at `at`, if its corrected value is `corrected`.
pub fn model_savings(case: Case, at: Int, corrected: Int) -> List<Cents> {
  facts = case.years[at]
  original = model_original(case, at)
  is_too_old = not is_in_time(case, facts.year)
  facts.levies.map(levy => model_saving(levy, original, corrected, is_too_old))
}

// Each year's total, if `taxable` has each year's corrected value.
pub fn model_totals(case: Case, taxable: [Int]) -> List<Cents> {
  List.filled_by(case.years.size, at => added(model_savings(case, at, taxable[at])))
}

// ---- The benefit ----

// `history` has each year's higher and lower taxable value.
pub fn model_benefit(case: Case, history: [(Int, Int)]) -> Benefit {
  var benefit: Benefit = :never_began
  for at, (higher, lower) in history {
    facts = case.years[at]
    if higher > lower {
      benefit = :continues(Standing { year: facts.year, gap: higher - lower })
    } else if benefit is :continues(_) {
      cause: Cause = if facts.sale == :resetting {
        :sale
      } else if higher == model_market(case, at) {
        :market_value
      } else {
        :rounding
      }

      benefit = :ends(Ending { year: facts.year, cause })
    }
  }

  benefit
}

// ---- To check ----

// One thing to check, as the JSON has it and as the statement words it.
pub data Pointed { entry: Text, line: Text }

fn pointed(kind: Str, year: Int, fields: Str, words: Str) -> Pointed {
  Pointed { entry: "\{\"kind\":\"{kind}\",\"year\":{year}{fields}\}", line: "{year}: {words}.\n" }
}

fn could_refund(case: Case, at: Int) -> Bool {
  is_in_time(case, case.years[at].year) and model_gap(case, at) > 0
}

// The positions of the years that a body is missing from.
fn years_missing(case: Case, body: Str) -> List<Int> {
  var missed = List<Int>()
  for at, facts in case.years {
    if facts.levies.is_empty() or facts.levies.any(levy => levy.body == body) { continue }
    if could_refund(case, at) { missed.push(at) }
  }

  missed
}

pub fn model_to_check(case: Case) -> List<Pointed> {
  var bodies = List<Text>()
  for facts in case.years {
    for levy in facts.levies { bodies.push_unique(levy.body) }
  }

  refunds = model_totals(case, model_corrected_values(case)).map(total => total.0)
  var found = List<Pointed>()
  for at, facts in case.years {
    if spanned_sale(facts, refunds[..at], refunds[at..]) is some(sale) { found.push(sale) }
    if unused_set_value(case, at) is some(unused) { found.push(unused) }
    found.append(facts.levies.filter_map(levy => odd_payment(case, at, levy)))
    if year_without_levies(case, at) is some(empty) { found.push(empty) }
    found.append(bodies.filter_map(body => body_first_missed(case, at, body)))
  }

  for year in case.appeal.year + case.years.size..=case.appeal.claim_year {
    if year_not_given(case, year) is some(wanted) { found.push(wanted) }
  }

  found
}

// `earlier` has the refund of each year before this one, and `later` has the rest.
fn spanned_sale(facts: TaxYear, earlier: [Int], later: [Int]) -> Pointed? {
  before = Usd.units(earlier.sum())
  if not (facts.sale == :resetting and before > 0 and later.sum() > 0) { return none }
  words = "${before.text().with_commas()} of the refund is from before this year's sale, "
    + "and may be another owner's"
  pointed("refund_spans_sale", facts.year, ",\"refund_before\":{before}", words)
}

fn unused_set_value(case: Case, at: Int) -> Pointed? {
  facts = case.years[at]
  decided = try facts.decision?.corrected_taxable_value
  stands = model_corrected(case, at)
  if decided <= stands { return none }
  words = "the decision sets the taxable value at ${decided.with_commas()}, "
    + "but it's already ${stands.with_commas()}"
  pointed("set_value_not_used", facts.year, ",\"set_value\":{decided}", words)
}

fn odd_payment(case: Case, at: Int, levy: Levy) -> Pointed? {
  billed = Usd.units(model_cents(model_original(case, at), levy))
  if levy.paid == billed { return none }

  year = case.years[at].year
  start = "{levy.body} was paid ${levy.paid.text().with_commas()}"
  fields = ",\"body\":\"{levy.body}\""
  if levy.paid.units == model_cents(model_corrected(case, at), levy) {
    words = "{start}, its corrected tax, so this saving may already have been given"
    pointed("paid_as_corrected", year, fields, words)
  } else {
    words = "{start}, but its original tax works out to ${billed.text().with_commas()}"
    pointed("payment_differs", year, fields, words)
  }
}

fn year_without_levies(case: Case, at: Int) -> Pointed? {
  facts = case.years[at]
  if not (could_refund(case, at) and facts.levies.is_empty()) { return none }
  pointed("no_levies", facts.year, "", "the taxable value is lower, but no levies were given")
}

fn body_first_missed(case: Case, at: Int, body: Str) -> Pointed? {
  missed = years_missing(case, body)
  if missed.first() != at { return none }

  later = missed.size - 1
  plural = if later == 1 { "" } else { "s" }
  ending = if later == 0 { "" } else { ", nor in {later} later year{plural}" }
  fields = ",\"body\":\"{body}\",\"later_years\":{later}"
  pointed("missing_body", case.years[at].year, fields, "no levy was given for {body}{ending}")
}

// `year` is after the case's last.
fn year_not_given(case: Case, year: Int) -> Pointed? {
  if not is_in_time(case, year) { return none }
  reason = if model_gap(case, case.years.size - 1) > 0 {
    "the benefit may have lasted"
  } else if model_is_frozen(case, case.appeal.year + case.years.size) {
    "the freeze may lower the value"
  } else {
    return none
  }

  pointed("year_not_given", year, "", "{reason}, but this year wasn't given")
}
