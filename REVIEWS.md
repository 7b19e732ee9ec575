# Reviews

## 2027-01-09, at 27191b9 (after the freeze)

**No bug found.**

### What was tried
- 4,000 random cases through the built command, against a separate exact model. They mixed freezes,
  later decisions, sales, additions, falling prices, exemptions and short payments, on values from a
  few dollars to a trillion. The values, bills, totals and shares agreed, in JSON and in the statement.
- 1,500 more, with freezes of 0, 1, 3 and 9,999 years. A longer one never lowered the refund, or
  changed an original value or the appeal's year. With none, the output was that of the build before
  the freeze. The 24 given cases pass.
- Odd JSON (numbers at and past their limits, exponents, nulls, repeated and unknown names, two cases
  in one file, a file cut at every byte, a report fed back in), odd names, links, pipes and a full
  disk. Each gave the right report, or the promised exit code.
- A caller in another project, with a freeze and a decision. It got the command's report.
- A million levies over 9,999 years, with 100 later decisions and the longest freeze: under 5 s, and
  about 1 GB. 92,233 of the largest levies add up, and one more is refused as too large.

### For the owner to decide
Each of these is deliberate or already known, but could cost a user. The worst come first. Unless
it says otherwise, each starts from examples/freeze.json, whose refund is $6,654.92.

1. **A case that stops inside a freeze can pass for finished.** Make `original_taxable_value` 340000,
   and keep only 2021. The statement says "The refund is $0.00." and "The appeal doesn't lower the
   taxable value in any year.", with nothing to check. With all five years, paid as billed, the refund
   is $1,483.98. The ticket says that "To check" goes by each year's gap, and README.md warns of this.
   Should it also ask for the refundable years that are left out while a freeze is still running?
2. **A missing space or a mark gets a levy refunded twice.** In each year, list the levy as both
   "SD 12" and "SD12". The refund is $13,309.84, with nothing to check. So it is with a straight and a
   curly apostrophe in "St. Mary's", or with "Total:", "Totals" or "Total Tax" beside "City".
   NOTES.md says that names that differ only in spacing are refused. That holds for extra spaces, but
   not for a space against none: a test keeps "School 1 2" apart from "School 12" on purpose.
   Should such names be refused or pointed out? If not, NOTES.md's line should be narrower.
3. **A resetting sale ends the freeze,** which is NOTES.md's open question. With one in 2022, the
   refund is $0.00. The statement does name the sale as the cause.
4. **A body that's left out of every year goes unnoticed.** Without School, examples/house.json
   refunds $974.48 in place of $2,092.35, with nothing to check. Only a bill's total could catch it.
5. **One low market value ends the benefit for good,** as an earlier ticket settled. In
   examples/house.json, make 2022's 345000, with the bills paid as rebuilt, and the refund is $0.00.
   That's too little where a temporary reduction springs back, and nothing in the statement says so.

Other named gaps were tried, and "To check" pointed out the payments in each: an addition with a
stray zero that stays within the market value, an overpayment, and an old year that was never paid.
