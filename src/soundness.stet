// The terms in which the checks are claimed: what makes a case sound, and what makes each refusal
// true. They state the rules again, apart from the code in checks.stet.
part of cases

// Says that a case has every year from the appeal's, and doesn't contradict itself.
pub spec fn is_sound(case: Case) -> Bool {
  can_be_carried(case)
    and every facts in case.years { has_distinct_bodies(facts.levies) }
    and spells_bodies_one_way(case.years)
    and names_no_total(case.years)
    and every facts in case.years { facts.additions <= facts.market_value }
}

// The part of that which is about the years and the decisions, and which the values rest on.
pub spec fn can_be_carried(case: Case) -> Bool {
  case.years.size > 0
    and every at in 0..case.years.size { case.years[at].year == case.appeal.year + at }
    and is_sound_appeal(case.appeal, case.years[0])
    and has_sound_decisions(case.years)
}

pub spec fn has_sound_decisions(years: [TaxYear]) -> Bool {
  decision_count(years) <= 100 and every at in 0..years.size {
    if years[at].decision is some(won) {
      at > 0
        and won.corrected_market_value <= years[at].market_value
        and (won.corrected_taxable_value else 0) <= won.corrected_market_value
    }
  }
}

pub spec fn decision_count(years: [TaxYear]) -> Int {
  years.count(facts => facts.decision is not none)
}

pub spec fn has_distinct_bodies(levies: [Levy]) -> Bool {
  every at in 0..levies.size {
    every earlier in 0..at { levies[earlier].body != levies[at].body }
  }
}

pub spec fn spells_bodies_one_way(years: [TaxYear]) -> Bool {
  every body: Text {
    every other: Text {
      if is_named(body, years) and is_named(other, years) { not are_respellings(body, other) }
    }
  }
}

pub spec fn are_respellings(body: Text, other: Text) -> Bool {
  body != other and names.key_of(body) == names.key_of(other)
}

pub spec fn names_no_total(years: [TaxYear]) -> Bool {
  every body: Text {
    if is_named(body, years) { names.key_of(body) != names.key_of("Total") }
  }
}

pub spec fn is_named(body: Text, years: [TaxYear]) -> Bool {
  any facts in years { has_levy(body, facts.levies) }
}

pub spec fn has_levy(body: Text, levies: [Levy]) -> Bool {
  any levy in levies { levy.body == body }
}

pub spec fn is_sound_appeal(appeal: Appeal, facts: TaxYear) -> Bool {
  appeal.year <= appeal.claim_year
    and appeal.original_taxable_value <= facts.market_value
    and appeal.corrected_market_value <= facts.market_value
    and (facts.sale != :resetting or appeal.original_taxable_value == facts.market_value)
    and if appeal.corrected_taxable_value is some(value) {
      value <= appeal.original_taxable_value and value <= appeal.corrected_market_value
    }
}

// Says that what a refusal tells the caller is true of the case.
pub spec fn has_problem(case: Case, problem: Problem) -> Bool {
  appeal = case.appeal
  first = case.years.first() else return problem is :no_years
  match problem {
    :no_years => false
    :unexpected_year(expected, found) => found != expected and any at in 0..case.years.size {
      expected == appeal.year + at and found == case.years[at].year
    }
    :repeated_body(year, body) => any facts in case.years {
      facts.year == year and is_repeated(body, facts.levies)
    }
    :respelled_body(year, body, other) => is_respelled(year, body, other, case.years)
    :claim_before_appeal => appeal.claim_year < appeal.year
    :taxable_above_market => appeal.original_taxable_value > first.market_value
    :reset_below_market =>
      first.sale == :resetting and appeal.original_taxable_value < first.market_value
    :appeal_raises_value => appeal.corrected_market_value > first.market_value
      or (appeal.corrected_taxable_value is some(value) and value > appeal.original_taxable_value)
    :corrected_taxable_above_market =>
      appeal.corrected_taxable_value is some(value) and value > appeal.corrected_market_value
    :additions_above_market(year) => any facts in case.years {
      facts.year == year and facts.additions > facts.market_value
    }
    :total_as_body(year, body) => is_total_named(year, body, case.years)
    :decision_in_appeal_year(_)
      | :decision_raises_value(_)
      | :decision_taxable_above_market(_)
      | :too_many_decisions(_) => has_decision_problem(case.years, problem)
  }
}

pub spec fn has_decision_problem(years: [TaxYear], problem: Problem) -> Bool {
  any at in 0..years.size {
    facts = years[at]
    facts.decision is some(won) and match problem {
      :decision_in_appeal_year(year) => year == facts.year and at == 0
      :decision_raises_value(year) =>
        year == facts.year and won.corrected_market_value > facts.market_value
      :decision_taxable_above_market(year) =>
        year == facts.year and (won.corrected_taxable_value else 0) > won.corrected_market_value
      :too_many_decisions(year) => year == facts.year and decision_count(years[..at]) == 100
      else => false
    }
  }
}

pub spec fn is_repeated(body: Text, levies: [Levy]) -> Bool {
  levies.count(levy => levy.body == body) >= 2
}

pub spec fn is_respelled(year: Year, body: Text, other: Text, years: [TaxYear]) -> Bool {
  are_respellings(body, other)
    and is_named(other, years)
    and any facts in years { facts.year == year and has_levy(body, facts.levies) }
}

pub spec fn is_total_named(year: Year, body: Text, years: [TaxYear]) -> Bool {
  names.key_of(body) == names.key_of("Total")
    and any facts in years { facts.year == year and has_levy(body, facts.levies) }
}
