// Turns generated values into sound cases, for properties.tests.
import ./amounts { Mills, Percent, Usd }
import ./cases { Appeal, Case, Decision, Levy, Rules, Sale, TaxYear }
import ./problems { Problem }
import ./reports

type Small = Int where 0 <= it <= 300
pub type Tiny = Int where 0 <= it <= 12
type TenThousandths = Int where 0 <= it <= 9999

// A shed's values often tie or round together, and the largest property tries the arithmetic.
pub table Property | top_value: Int {
  shed             | 400
  house            | 765_433
  tower            | 987_654_321
  largest          | 1_000_000_000_000
}

// Amounts are drawn for a shed, and scaled up to the property.
fn Property.scaled(self, amount: Int) -> Int { amount * @top_value / 400 }

pub table Body | mills: Mills {
  city         | 5
  county       | 12.345
  water        | 0.123457
  school       | 987.65
}

data DrawnPercent { whole: Tiny, fraction: TenThousandths? }

fn DrawnPercent.percent(self) -> Percent { Percent.units(@whole * 10_000 + (@fraction else 0)) }

data DrawnLevy {
  body: Body,
  exemption: Tiny,
  fifths_exempt: Tiny,
  more_exempt: DrawnPercent?,
  dimes_paid: Small,
}

// Each is how far a value is below the highest that's allowed.
data DrawnDecision { market_cut: Small, taxable_cut: Small? }

data DrawnYear {
  market_value: Small,
  inflation: DrawnPercent?,
  additions: Tiny,
  sale: Sale?,
  decision: DrawnDecision?,  // unused in the appeal's year
  levies: List<DrawnLevy>,
}

pub data Drawn {
  cap: DrawnPercent,
  refund_years: Tiny,
  years_to_claim: Tiny,
  held_back: Tiny,
  overvalued_by: Small,
  lowered_by_decision: Small?,  // from the highest taxable value that a decision could set
  freeze_years: Tiny?,
  first: DrawnYear,
  later: List<DrawnYear>,
}

fn levy_of(drawn: DrawnLevy, property: Property) -> Levy {
  exempt = Percent(drawn.fifths_exempt % 6 * 20) + (drawn.more_exempt?.percent() else 0)
  Levy {
    body: drawn.body.name,
    mills: drawn.body.mills,
    exemption_percent: min(exempt, 100),
    exemption: property.scaled(drawn.exemption * 10),
    paid: Usd.units(
      property.scaled(drawn.dimes_paid * if drawn.body == :school { 100 } else { 1 })
    ),
  }
}

fn year_of(drawn: DrawnYear, property: Property, year: Int) -> TaxYear {
  var levies = List<Levy>()
  for each in drawn.levies {
    if levies.any(levy => levy.body == each.body.name) { continue }
    levies.push(levy_of(each, property))
  }

  TaxYear {
    year,
    market_value: property.scaled(400 - drawn.market_value),
    inflation_percent: drawn.inflation.map(rate => rate.percent() - 6),
    additions: property.scaled(drawn.additions),
    sale: drawn.sale,
    levies,
  }
}

fn decision_of(drawn: DrawnDecision, property: Property, market_value: Int) -> Decision {
  proved = max(market_value - property.scaled(drawn.market_cut), 0)
  Decision {
    corrected_market_value: proved,
    corrected_taxable_value: drawn.taxable_cut.map(cut => max(proved - property.scaled(cut), 0)),
  }
}

fn unchecked_case(drawn: Drawn, property: Property) -> Case {
  var years: List<TaxYear> = [year_of(drawn.first, property, 2000)]
  for at, later in drawn.later {
    facts = year_of(later, property, 2001 + at)
    decision = later.decision.map(won => decision_of(won, property, facts.market_value))
    years.push(TaxYear { ..facts, decision })
  }

  market = years[0].market_value
  on_roll = market
    - if drawn.first.sale == :resetting { 0 } else { property.scaled(drawn.held_back) }
  proved_market = max(market - property.scaled(drawn.overvalued_by), 0)
  ceiling = min(on_roll, proved_market)
  decided = drawn.lowered_by_decision.map(amount => max(ceiling - property.scaled(amount), 0))
  Case {
    rules: Rules { cap_percent: drawn.cap.percent(), refund_years: drawn.refund_years },
    appeal: Appeal {
      year: 2000,
      claim_year: 2000 + drawn.years_to_claim,
      original_taxable_value: on_roll,
      corrected_market_value: proved_market,
      corrected_taxable_value: decided,
      freeze_years: drawn.freeze_years else 0,
    },
    years,
  }
}

// A case with a 101st later decision has to be refused. It's then tried with just the first 100.
pub fn drawn_case(drawn: Drawn, property: Property) -> Case {
  case = unchecked_case(drawn, property)
  decided = case.years.filter(facts => facts.decision is not none)
  extra = decided.get(100) else return case
  expect reports.rebuild(case) fails Problem.too_many_decisions(extra.year)
  without_decisions(case, extra.year - case.appeal.year)
}

// The case without its decisions from the year at `first` on. The appeal stays.
pub fn without_decisions(case: Case, first: Size) -> Case {
  var shorter = copy case
  for edit facts in shorter.years[first..] { facts.decision = none }
  shorter
}

// Drawn levies often refund nothing. With this one, each dollar of a gap is a dollar of refund.
pub fn with_every_gap_refunded(take case: Case) -> Case {
  levy = Levy { body: "city", mills: 1000, paid: 1_000_000_000_000 }
  for edit facts in case.years { facts.levies = [levy] }
  case
}
