// What the caller knows: the rules, the appeal and each year's facts.
import json { Json }
import ./amounts { Change, Dollars, Mills, Share, Tax, Year, YearCount }
import ./names

pub data Case {
  rules: Rules,
  appeal: Appeal,
  years: List<TaxYear>,  // the year of the appeal, and then each later year in order
}

pub Case is Json

pub fn Case.is_refundable(self, year: Year) -> Bool {
  year >= @appeal.claim_year - @rules.refund_years
}

pub fn Case.last_year(self) -> Year {
  require not @years.is_empty()

  @years[@years.size - 1].year
}

pub data Rules {
  cap_percent: Share,       // the most that taxable value may rise in a year
  refund_years: YearCount,  // how many years before the claim's can still be refunded
}

pub data Appeal {
  year: Year,                       // the tax year that was overvalued
  claim_year: Year,                 // when the refund was claimed
  original_taxable_value: Dollars,  // as it stood on that year's roll, before exemptions
  corrected_market_value: Dollars,
  corrected_taxable_value: Dollars? = none,  // if the decision sets it too
  freeze_years: YearCount = 0,               // how many years after this one its value is held for
}

pub type Sale =
  | resetting  // sets taxable value to market value
  | exempt     // leaves the cap in place, as a transfer to a spouse often does

// What the appeal of a later year won. It can only lower that year's corrected taxable value.
pub data Decision {
  corrected_market_value: Dollars,
  corrected_taxable_value: Dollars? = none,  // if the decision sets it too
}

pub data TaxYear {
  year: Year,
  market_value: Dollars,              // as assessed, with any additions in it
  inflation_percent: Change? = none,  // takes the place of the cap, if it's lower
  additions: Dollars = 0,             // the value of improvements that are first taxed this year
  sale: Sale? = none,                 // a sale that takes effect on this year's roll
  decision: Decision? = none,         // only in a year after the appeal's
  levies: List<Levy> = [],            // without these, the year only passes its value forward
}

pub fn TaxYear.resets(self) -> Bool { @sale is some(:resetting) }

// This year's decision, if those after the year `through` are left out.
pub fn TaxYear.decision_through(self, through: Int) -> Decision? {
  if @year <= through { @decision } else { none }
}

// The market value of a year after the appeal's, as those decisions leave it.
pub fn TaxYear.market_value_through(self, through: Int) -> Dollars {
  @decision_through(through)?.corrected_market_value else @market_value
}

pub type BodyName = Text where not names.is_blank(it), "can't be blank"

// What one taxing body charged in one year.
pub data Levy {
  body: BodyName,
  mills: Mills,
  exemption_percent: Share = 0,  // comes off the taxable value first
  exemption: Dollars = 0,        // comes off what's left
  paid: Tax,                     // the tax alone, with no fees, penalties or interest
}

// Why a case is refused. Each of these would make the refund a guess.
pub type Problem =
  | no_years
  | unexpected_year(expected: Int, found: Year)
  | repeated_body(year: Year, body: Text)
  | respelled_body(year: Year, body: Text, other: Text)
  | claim_before_appeal
  | taxable_above_market
  | reset_below_market
  | appeal_raises_value
  | corrected_taxable_above_market
  | additions_above_market(year: Year)
  | total_as_body(year: Year, body: Text)
  | decision_in_appeal_year(year: Year)
  | decision_raises_value(year: Year)
  | decision_taxable_above_market(year: Year)
  | too_many_decisions(year: Year)

const max_later_decisions = 100

pub Problem is Shown {
  fn text(self) -> LogLine {
    match self {
      :no_years => "there are no years: list at least the year of the appeal"
      :unexpected_year(expected, found) => "expected the year {expected}, but found {found}: list each year from the appeal's, in order"
      :repeated_body(year, body) =>
        "{body} is listed twice in {year}: give each of its levies a name of its own"
      :respelled_body(year, body, other) => "{body} in {year} looks like {other}: spell each body's name one way, and list it once in a year"
      :claim_before_appeal => "the claim's year is before the year that was appealed"
      :taxable_above_market => "the original taxable value is above that year's market value"
      :reset_below_market =>
        "a sale resets the appeal's year, but the original taxable value isn't the market value"
      :appeal_raises_value => "the appeal's corrected value is above the original one"
      :corrected_taxable_above_market =>
        "the corrected taxable value is above the corrected market value"
      :additions_above_market(year) => "the additions in {year} are above that year's market value: give the value added, not the cost"
      :total_as_body(year, body) =>
        "{body} in {year} looks like a bill's total: list only each taxing body's own levy"
      :decision_in_appeal_year(year) =>
        "the decision in {year} is in the appeal's own year: give its values in the appeal"
      :decision_raises_value(year) =>
        "the decision in {year} has a corrected market value above that year's market value"
      :decision_taxable_above_market(year) =>
        "the decision in {year} sets a taxable value above its corrected market value"
      :too_many_decisions(year) => "the decision in {year} is one too many: a case may have {max_later_decisions} after the appeal"
    }
  }
}

// Says that a case has every year from the appeal's, and doesn't contradict itself.
pub spec fn is_sound(case: Case) -> Bool {
  can_be_carried(case)
    and every facts in case.years { has_distinct_bodies(facts.levies) }
    and spells_bodies_one_way(case.years)
    and names_no_total(case.years)
    and every facts in case.years { facts.additions <= facts.market_value }
}

// The part of that which is about the years and the decisions, and which the values rest on.
pub spec fn can_be_carried(case: Case) -> Bool {
  case.years.size > 0
    and every at in 0..case.years.size { case.years[at].year == case.appeal.year + at }
    and is_sound_appeal(case.appeal, case.years[0])
    and has_sound_decisions(case.years)
}

pub spec fn has_sound_decisions(years: [TaxYear]) -> Bool {
  decision_count(years) <= 100 and every at in 0..years.size {
    if years[at].decision is some(won) {
      at > 0
        and won.corrected_market_value <= years[at].market_value
        and (won.corrected_taxable_value else 0) <= won.corrected_market_value
    }
  }
}

pub spec fn decision_count(years: [TaxYear]) -> Int {
  years.count(facts => facts.decision is not none)
}

pub spec fn has_distinct_bodies(levies: [Levy]) -> Bool {
  every at in 0..levies.size {
    every earlier in 0..at { levies[earlier].body != levies[at].body }
  }
}

pub spec fn spells_bodies_one_way(years: [TaxYear]) -> Bool {
  every body: Text {
    every other: Text {
      if is_named(body, years) and is_named(other, years) { not are_respellings(body, other) }
    }
  }
}

pub spec fn are_respellings(body: Text, other: Text) -> Bool {
  body != other and names.key_of(body) == names.key_of(other)
}

pub spec fn names_no_total(years: [TaxYear]) -> Bool {
  every body: Text {
    if is_named(body, years) { names.key_of(body) != names.key_of("Total") }
  }
}

pub spec fn is_named(body: Text, years: [TaxYear]) -> Bool {
  any facts in years { has_levy(body, facts.levies) }
}

pub spec fn has_levy(body: Text, levies: [Levy]) -> Bool {
  any levy in levies { levy.body == body }
}

pub spec fn is_sound_appeal(appeal: Appeal, facts: TaxYear) -> Bool {
  appeal.year <= appeal.claim_year
    and appeal.original_taxable_value <= facts.market_value
    and appeal.corrected_market_value <= facts.market_value
    and (facts.sale != :resetting or appeal.original_taxable_value == facts.market_value)
    and if appeal.corrected_taxable_value is some(value) {
      value <= appeal.original_taxable_value and value <= appeal.corrected_market_value
    }
}

// Says that what a refusal tells the caller is true of the case.
pub spec fn has_problem(case: Case, problem: Problem) -> Bool {
  appeal = case.appeal
  first = case.years.first() else return problem is :no_years
  match problem {
    :no_years => false
    :unexpected_year(expected, found) => found != expected and any at in 0..case.years.size {
      expected == appeal.year + at and found == case.years[at].year
    }
    :repeated_body(year, body) => any facts in case.years {
      facts.year == year and is_repeated(body, facts.levies)
    }
    :respelled_body(year, body, other) => is_respelled(year, body, other, case.years)
    :claim_before_appeal => appeal.claim_year < appeal.year
    :taxable_above_market => appeal.original_taxable_value > first.market_value
    :reset_below_market =>
      first.sale == :resetting and appeal.original_taxable_value < first.market_value
    :appeal_raises_value => appeal.corrected_market_value > first.market_value
      or (appeal.corrected_taxable_value is some(value) and value > appeal.original_taxable_value)
    :corrected_taxable_above_market =>
      appeal.corrected_taxable_value is some(value) and value > appeal.corrected_market_value
    :additions_above_market(year) => any facts in case.years {
      facts.year == year and facts.additions > facts.market_value
    }
    :total_as_body(year, body) => is_total_named(year, body, case.years)
    :decision_in_appeal_year(_)
      | :decision_raises_value(_)
      | :decision_taxable_above_market(_)
      | :too_many_decisions(_) => has_decision_problem(case.years, problem)
  }
}

pub spec fn has_decision_problem(years: [TaxYear], problem: Problem) -> Bool {
  any at in 0..years.size {
    facts = years[at]
    facts.decision is some(won) and match problem {
      :decision_in_appeal_year(year) => year == facts.year and at == 0
      :decision_raises_value(year) =>
        year == facts.year and won.corrected_market_value > facts.market_value
      :decision_taxable_above_market(year) =>
        year == facts.year and (won.corrected_taxable_value else 0) > won.corrected_market_value
      :too_many_decisions(year) => year == facts.year and decision_count(years[..at]) == 100
      else => false
    }
  }
}

pub spec fn is_repeated(body: Text, levies: [Levy]) -> Bool {
  levies.count(levy => levy.body == body) >= 2
}

pub spec fn is_respelled(year: Year, body: Text, other: Text, years: [TaxYear]) -> Bool {
  are_respellings(body, other)
    and is_named(other, years)
    and any facts in years { facts.year == year and has_levy(body, facts.levies) }
}

pub spec fn is_total_named(year: Year, body: Text, years: [TaxYear]) -> Bool {
  names.key_of(body) == names.key_of("Total")
    and any facts in years { facts.year == year and has_levy(body, facts.levies) }
}

// Fails with the first Problem that the case has.
pub fn Case.check(self) fails Problem {
  claim succeeds == is_sound(self)
  claim if fails Problem(problem) { has_problem(self, problem) }

  first = @years.first() else fail Problem.no_years
  for at, facts in @years {
    expected = @appeal.year + at
    if facts.year != expected { fail Problem.unexpected_year(expected, facts.year) }
    check_bodies(facts)
  }

  check_names(@years)
  check_appeal(@appeal, first)
  for facts in @years {
    if facts.additions > facts.market_value { fail Problem.additions_above_market(facts.year) }
  }

  check_decisions(@years)
}

// A line that was entered twice would be refunded twice.
fn check_bodies(facts: TaxYear) {
  claim succeeds == has_distinct_bodies(facts.levies)
  claim if fails Problem(problem) {
    problem is :repeated_body(year, body) and year == facts.year and is_repeated(body, facts.levies)
  }

  var seen = Set<Text>()
  for at, levy in facts.levies {
    invariant every body in seen {
      any earlier in 0..at { facts.levies[earlier].body == body }
    }

    if seen.has(levy.body) { fail Problem.repeated_body(facts.year, levy.body) }
    seen.add(levy.body)
  }
}

// Everything else compares names exactly. So a second spelling would be refunded again in the same
// year, and in another year would get a total of its own. A bill's "Total" line would refund every
// levy again.
fn check_names(years: [TaxYear]) {
  claim succeeds == (spells_bodies_one_way(years) and names_no_total(years))
  claim if fails Problem(problem) {
    match problem {
      :respelled_body(year, body, other) => is_respelled(year, body, other, years)
      :total_as_body(year, body) => is_total_named(year, body, years)
      else => false
    }
  }

  total_key = names.key_of("Total")
  var spellings = Map<Text, Text>()
  for at, facts in years {
    invariant every key, body in spellings { key == names.key_of(body) and is_named(body, years) }
    invariant not spellings.has(total_key)

    for position, levy in facts.levies {
      invariant every key, body in spellings { key == names.key_of(body) and is_named(body, years) }
      invariant not spellings.has(total_key)
      invariant every body: Text {
        if is_named(body, years[..at]) or has_levy(body, facts.levies[..position]) {
          spellings.get(names.key_of(body)) == body
        }
      }

      name_key = names.key_of(levy.body)
      if name_key == total_key { fail Problem.total_as_body(facts.year, levy.body) }

      first = spellings.get_or_insert(name_key, levy.body)
      if first != levy.body { fail Problem.respelled_body(facts.year, levy.body, first) }
    }
  }
}

fn check_appeal(appeal: Appeal, facts: TaxYear) {
  if appeal.claim_year < appeal.year { fail Problem.claim_before_appeal }
  if appeal.original_taxable_value > facts.market_value { fail Problem.taxable_above_market }
  if appeal.corrected_market_value > facts.market_value { fail Problem.appeal_raises_value }

  // Most likely the sale is listed in the year that it closed, and the reset came a year later.
  if facts.resets() and appeal.original_taxable_value != facts.market_value {
    fail Problem.reset_below_market
  }

  if appeal.corrected_taxable_value is some(value) {
    if value > appeal.original_taxable_value { fail Problem.appeal_raises_value }
    if value > appeal.corrected_market_value { fail Problem.corrected_taxable_above_market }
  }
}

fn check_decisions(years: [TaxYear]) {
  claim succeeds == has_sound_decisions(years)
  claim if fails Problem(problem) { has_decision_problem(years, problem) }

  var count = 0
  for at, facts in years {
    won = facts.decision else continue
    if at == 0 { fail Problem.decision_in_appeal_year(facts.year) }
    if won.corrected_market_value > facts.market_value {
      fail Problem.decision_raises_value(facts.year)
    }

    if won.corrected_taxable_value is some(value) and value > won.corrected_market_value {
      fail Problem.decision_taxable_above_market(facts.year)
    }

    if count == max_later_decisions { fail Problem.too_many_decisions(facts.year) }
    count += 1
  }
}
