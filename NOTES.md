# Notes

## Open questions
SPEC.md names no state's law, so each of these is a choice that the owner may want to change.

- **Does a fall in the market lower the base for good?** Here it does: each year's cap starts from
  last year's taxable value, as in Michigan and Florida. California's temporary reductions, which
  can spring back faster than the cap, aren't covered.
- **Does the appeal correct later market values?** Here it doesn't. It corrects one year, and later
  market values stand as given.
- **What if the amount paid isn't the rebuilt bill?** Here only the appeal's saving is refunded, and
  only so far as it was paid. A payment above the rebuilt bill is pointed out, but not refunded,
  since it would otherwise give a "refund" even after a sale.
- **How old is too old?** Here it's counted in whole tax years before the year of the claim, and not
  from the day of each payment.
- **Interest, penalties and demolitions** aren't in SPEC.md, and aren't worked out.

## Rules that must always hold
1. My taxable value is never above that year's market value.
2. Between resets, my taxable value rises no faster than the cap, apart from what I add to the house.
3. A correction never carries past a sale that resets the value.
4. A year that's too old refunds nothing, but still passes its corrected value forward.
5. Each year's refunds add up to the cent, and so do the totals by year and by taxing body.
6. Winning never costs me: no value or tax goes up, and no refund is negative.
7. No taxing body refunds more than I paid it, or more than the appeal saved me.
