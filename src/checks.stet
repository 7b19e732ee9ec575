// Refuses a case that skips a year or contradicts itself.
part of cases

// Fails with the first Problem that the case has.
pub fn Case.check(self) fails Problem {
  claim succeeds == is_sound(self)
  claim if fails Problem(problem) { has_problem(self, problem) }

  first = @years.first() else fail Problem.no_years
  for at, facts in @years {
    check_year_is(@appeal.year + at, facts)
    check_no_body_repeats(facts)
  }

  check_no_names_are_alike(@years)
  check_appeal(@appeal, first)
  check_additions(@years)
  check_decisions(@years)
}

fn check_year_is(expected: Int, facts: TaxYear) {
  if facts.year != expected { fail Problem.unexpected_year(expected, facts.year) }
}

// Looks for exactly the same name within one year. A line that was entered twice would be refunded
// twice.
fn check_no_body_repeats(facts: TaxYear) {
  claim succeeds == has_distinct_bodies(facts.levies)
  claim if fails Problem(problem) {
    problem is :repeated_body(year, body) and year == facts.year and is_repeated(body, facts.levies)
  }

  var seen = Set<Text>()
  for at, levy in facts.levies {
    invariant every body in seen {
      any earlier in 0..at { facts.levies[earlier].body == body }
    }

    if seen.has(levy.body) { fail Problem.repeated_body(facts.year, levy.body) }
    seen.add(levy.body)
  }
}

// Looks through all the years for a name that's like a different one, or like "Total". Everything
// else compares names exactly. So a second spelling would be refunded again in the same year, and
// in another year would get a total of its own. A bill's "Total" line would refund every levy
// again.
fn check_no_names_are_alike(years: [TaxYear]) {
  claim succeeds == (spells_bodies_one_way(years) and names_no_total(years))
  claim if fails Problem(problem) {
    match problem {
      :respelled_body(year, body, other) => is_respelled(year, body, other, years)
      :total_as_body(year, body) => is_total_named(year, body, years)
      else => false
    }
  }

  total_key = names.key_of("Total")
  var spellings = Map<Text, Text>()
  for at, facts in years {
    invariant every key, body in spellings { key == names.key_of(body) and is_named(body, years) }
    invariant not spellings.has(total_key)

    for position, levy in facts.levies {
      invariant every key, body in spellings { key == names.key_of(body) and is_named(body, years) }
      invariant not spellings.has(total_key)
      invariant every body: Text {
        if is_named(body, years[..at]) or has_levy(body, facts.levies[..position]) {
          spellings.get(names.key_of(body)) == body
        }
      }

      name_key = names.key_of(levy.body)
      if name_key == total_key { fail Problem.total_as_body(facts.year, levy.body) }

      first = spellings.get_or_insert(name_key, levy.body)
      if first != levy.body { fail Problem.respelled_body(facts.year, levy.body, first) }
    }
  }
}

fn check_appeal(appeal: Appeal, facts: TaxYear) {
  if appeal.claim_year < appeal.year { fail Problem.claim_before_appeal }
  if appeal.original_taxable_value > facts.market_value { fail Problem.taxable_above_market }
  if appeal.corrected_market_value > facts.market_value { fail Problem.appeal_raises_value }

  // Most likely the sale is listed in the year that it closed, and the reset came a year later.
  if facts.resets() and appeal.original_taxable_value != facts.market_value {
    fail Problem.reset_below_market
  }

  if appeal.corrected_taxable_value is some(value) {
    if value > appeal.original_taxable_value { fail Problem.appeal_raises_value }
    if value > appeal.corrected_market_value { fail Problem.corrected_taxable_above_market }
  }
}

// A year's market value includes its additions.
fn check_additions(years: [TaxYear]) {
  for facts in years {
    if facts.additions > facts.market_value { fail Problem.additions_above_market(facts.year) }
  }
}

fn check_decisions(years: [TaxYear]) {
  claim succeeds == has_sound_decisions(years)
  claim if fails Problem(problem) { has_decision_problem(years, problem) }

  var count = 0
  for at, facts in years {
    won = facts.decision else continue
    if at == 0 { fail Problem.decision_in_appeal_year(facts.year) }
    if won.corrected_market_value > facts.market_value {
      fail Problem.decision_raises_value(facts.year)
    }

    if won.corrected_taxable_value is some(value) and value > won.corrected_market_value {
      fail Problem.decision_taxable_above_market(facts.year)
    }

    if count == max_later_decisions { fail Problem.too_many_decisions(facts.year) }
    count += 1
  }
}
