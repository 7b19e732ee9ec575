# Notes

## Open questions
None.

## Rules that must always hold
1. My taxable value is never above that year's market value.
2. Between resets, my taxable value rises no faster than the cap, apart from what I add to the house.
3. A correction never carries past a sale that resets the value.
4. A year that's too old refunds nothing, but still passes its corrected value forward.
5. Each year's refunds add up to the cent, and so do the totals by year and by taxing body.
6. Winning never costs me: no value or tax goes up, and no refund is negative.
7. No taxing body refunds more than I paid it, or more than the decisions saved me.
8. The statement, the JSON and the library point out the same things, and each is true of my case.
9. The decisions' shares add up to the total, to the cent, and none is negative.
10. Winning a later year never changes an earlier year, or an earlier decision's share.
11. A freeze never changes an original value, or the appeal's own year.
12. A longer freeze never makes my refund smaller.
13. If no year is listed as not given, then adding the years up to my claim's, with no new decision,
    never changes my refund.

## Other rules
These are the rules that neither SPEC.md nor README.md gives.

Values:
- A fall in the market lowers the base for good, so a temporary reduction that springs back faster
  than the cap isn't covered. Nor are demolitions.
- A decision corrects only its own year's market value. Years with no decision stand as given.
- The appeal year's original taxable value is taken as given, so that year's `additions` and
  `inflation_percent` change nothing. An overvalued addition is corrected by `corrected_taxable_value`,
  which may be set even if a sale resets that year.
- Additions are checked even in the appeal's year or a reset year, where they change nothing.
- A later decision in or after the year of a resetting sale doesn't bring the freeze back.
- A later decision that lowers nothing still counts toward the limit of 100.
- The benefit lasts while there's a gap, even in a year whose exemptions leave no tax to save.
- The cause of the end of a decision's benefit is found without later decisions' market values.

Money:
- What's left after a percent exemption is rounded down to a dollar, and half a cent of tax rounds up.
  An exemption can bring a tax to zero, but never below.
- A payment goes to the corrected tax first, and isn't moved to another body or year. Interest and
  penalties aren't worked out.
- The time for a refund is counted in whole tax years before the claim's, not from each payment. A
  year after the claim's can be refunded too.

Names:
- Punctuation is Unicode's category P, so a symbol such as "+" or the minus sign "−" tells two names
  apart. A name that's only punctuation isn't blank, but any two such names are alike.
- A digit is a decimal digit in any script.
- An invisible character is one that Unicode calls default ignorable, and it isn't a break between two
  digits. A control character that isn't spacing isn't invisible, since the statement prints a mark.
- A refusal quotes a name as it was typed, but writes a control character or a direction mark as an
  escape, and cuts a name of over 1,000 bytes short.
- In the statement's tables, a name of over 80 characters runs on to further rows.

To check:
- A payment is pointed out even in a year that's too old, or has no gap. It counts as paid as corrected
  only if it's exactly the tax with all the decisions, even if that's zero. So a bill that was reissued
  for only some of them is a payment that differs.
- Only a refund counts on either side of a sale, and not a saving that's unpaid or too old.
- A later decision can change what's listed for an earlier year: its gap can add to a missing body's
  `later_years`, and its refund can have an earlier sale pointed out.
