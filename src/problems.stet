// Why a case may be refused, and how each refusal is worded.
import ./amounts { Year }

// Why a case is refused. Each of these would make the refund a guess.
pub type Problem =
  | no_years
  | unexpected_year(expected: Int, found: Year)
  | repeated_body(year: Year, body: Text)
  | respelled_body(year: Year, body: Text, other: Text)
  | claim_before_appeal
  | taxable_above_market
  | reset_below_market
  | appeal_raises_value
  | corrected_taxable_above_market
  | additions_above_market(year: Year)
  | total_as_body(year: Year, body: Text)
  | decision_in_appeal_year(year: Year)
  | decision_raises_value(year: Year)
  | decision_taxable_above_market(year: Year)
  | too_many_decisions(year: Year)

pub const max_later_decisions = 100

pub Problem is Shown {
  fn text(self) -> LogLine {
    match self {
      :no_years => "there are no years: list at least the year of the appeal"
      :unexpected_year(expected, found) => "expected the year {expected}, but found {found}: list each year from the appeal's, in order"
      :repeated_body(year, body) =>
        "{body} is listed twice in {year}: give each of its levies a name of its own"
      :respelled_body(year, body, other) => "{body} in {year} looks like {other}: spell each body's name one way, and list it once in a year"
      :claim_before_appeal => "the claim's year is before the year that was appealed"
      :taxable_above_market => "the original taxable value is above that year's market value"
      :reset_below_market =>
        "a sale resets the appeal's year, but the original taxable value isn't the market value"
      :appeal_raises_value => "the appeal's corrected value is above the original one"
      :corrected_taxable_above_market =>
        "the corrected taxable value is above the corrected market value"
      :additions_above_market(year) => "the additions in {year} are above that year's market value: give the value added, not the cost"
      :total_as_body(year, body) =>
        "{body} in {year} looks like a bill's total: list only each taxing body's own levy"
      :decision_in_appeal_year(year) =>
        "the decision in {year} is in the appeal's own year: give its values in the appeal"
      :decision_raises_value(year) =>
        "the decision in {year} has a corrected market value above that year's market value"
      :decision_taxable_above_market(year) =>
        "the decision in {year} sets a taxable value above its corrected market value"
      :too_many_decisions(year) => "the decision in {year} is one too many: a case may have {max_later_decisions} after the appeal"
    }
  }
}
