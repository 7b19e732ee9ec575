# Notes

## Open questions
None.

## Rules that must always hold
1. My taxable value is never above that year's market value.
2. Between resets, my taxable value rises no faster than the cap, apart from what I add to the house.
3. A correction never carries past a sale that resets the value.
4. A year that's too old refunds nothing, but still passes its corrected value forward.
5. Each year's refunds add up to the cent, and so do the totals by year and by taxing body.
6. Winning never costs me: no value or tax goes up, and no refund is negative.
7. No taxing body refunds more than I paid it, or more than the decisions saved me.
8. The statement, the JSON and the library point out the same things, and each is true of my case.
9. The decisions' shares add up to the total, to the cent, and none is negative.
10. Winning a later year never changes an earlier year, or an earlier decision's share.
11. A freeze never changes an original value, or the appeal's own year.
12. A longer freeze never makes my refund smaller.
13. If no year is listed as not given, then adding the years up to my claim's, with no new decision,
    never changes my refund.

## Other rules
- A fall in the market lowers the base for good: each year's cap starts from last year's taxable
  value. A temporary reduction that springs back faster than the cap isn't covered.
- A decision corrects only its own year's market value. Years with no decision stand as given.
- A later decision only lowers the value that the cap, the additions and any reset give. One that
  lowers nothing is still listed, is worth nothing, and counts toward the limit of 100.
- A taxable value that's set too high is refused in the appeal, where it's above the roll's. In a
  later decision it's pointed out instead, even if it's above the roll's.
- A decision's share is what it adds to the earlier ones, over all the years of the case. Later
  decisions are left out of it, and so are their market values when its benefit's cause is found.
- The appeal's `freeze_years`, from 0 to 9999, freezes that many years after its own. In each, the
  corrected value is no more than last year's plus additions, and anything lower stands. Afterward
  the cap starts from the last frozen value. A later decision can't have a freeze of its own.
- A resetting sale after the appeal's year ends the freeze for good, from the sale's year on. A
  decision in that year or later doesn't bring it back. An exempt sale leaves the freeze in place, and
  so does a resetting one in the appeal's own year.
- The freeze counts in the appeal's share. So a longer one can make a later decision's share smaller.
- A case that stops while the freeze is running is asked for each refundable year up to the claim's,
  frozen or not. No year after the claim's is asked for, though one that's given can be refunded.
- Only the decisions' saving is refunded, and only so far as it was paid. A payment above the rebuilt
  bill is pointed out, but not refunded.
- The time for a refund is counted in whole tax years before the claim's, not from each payment.
- A case may stop before the claim's year, since the latest bills may not be out yet.
- Interest, penalties and demolitions aren't worked out.
- The appeal year's original taxable value is taken as given, so that year's `additions` and
  `inflation_percent` change nothing. An overvalued addition is corrected by `corrected_taxable_value`.
- A resetting sale in the appeal's own year doesn't stop the correction, since it's the reset value
  that was appealed. The case is refused unless that year's taxable value was its market value.
  The decision may set `corrected_taxable_value` in such a year too, and that carries forward.
- Additions above the `market_value` that's given are refused even in the appeal's year or a reset
  year, where they change nothing. They may be above a corrected market value, in any year.
- An appeal that raises a value is refused. One that changes no taxable value is worth nothing,
  unless its freeze holds a later year down.
- A claim dated before the appealed year is refused. Years after the claim can be refunded.
- Years that are skipped, repeated or out of order are refused, and so is a JSON name that's unknown.
- A taxing body is known by its name. One that's listed twice in a year is refused. So is a case with
  two names that differ only in capitals, spacing, punctuation, invisible characters or how an accent
  was typed. But a run of spacing and punctuation between two digits counts as one break.
- No other names are alike. "Doña" and "Dona", "Işık" and "IŞIK", "Total" and "Totals", and "County"
  and "Cook County" each stay apart, so a levy that's entered under both is refunded twice.
- Punctuation is Unicode's category P, so a symbol such as "+" or the minus sign "−" counts. A digit is
  a decimal digit in any script. An invisible character between two digits isn't a break.
- A name that's only punctuation isn't blank, but any two such names are alike.
- An invisible character is one that Unicode calls default ignorable. A control character that isn't
  spacing doesn't count as one, since the statement prints a mark for it.
- A refusal quotes a name as it was typed, but writes a control character or a direction mark as an
  escape, and cuts a name of over 1,000 bytes short.
- What's left after a percent exemption is rounded down to a dollar. Half a cent of tax rounds up.
- An exemption can bring a tax to zero, but never below.
- A payment goes to the corrected tax first, and isn't moved to another body or year.
- In a year that's too old, all of the saving counts as too old, whether or not it was paid.
- The benefit is the gap in taxable value. It hasn't run out while there's a gap, even in a year
  whose exemptions leave no tax to save. A later decision or a frozen year can open it again, so it
  runs out in the year after the last that has a gap.
- If several causes could end the benefit in one year, a resetting sale is named first, then the
  market value that the report gives, and then rounding.
- In the statement's tables, a name of over 80 characters runs on to further rows.
- A payment that isn't the rebuilt original tax is pointed out even in a year that's too old, or has
  no gap. It counts as paid as corrected if it's exactly the tax with all the decisions, even if that's
  zero. A bill that was reissued for only some of them is a payment that differs.
- A year with no levies at all is pointed out by itself, and isn't counted against any missing body.
- A later decision that opens a gap can add to the later years that an earlier missing body counts. Its
  refund can also have an earlier sale pointed out.
- Only a refund counts on either side of a sale, and not a saving that's unpaid or too old. A sale's
  `refund_before` has all the earlier years, even those before another sale.
