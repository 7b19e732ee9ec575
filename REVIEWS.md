# Reviews

## 2027-01-09, at 27191b9 (after the freeze)

**No bug found.**

### What was tried
- 4,000 random cases through the built command, against a separate exact model. They mixed freezes,
  later decisions, sales, additions, falling prices, exemptions and short payments, on values from a
  few dollars to a trillion. The values, bills, totals and shares agreed, in JSON and in the statement.
- 1,500 more, with freezes of 0, 1, 3 and 9,999 years. A longer one never lowered the refund, or
  changed an original value or the appeal's year. With none, the output was that of the build before
  the freeze. The 24 given cases pass.
- Odd JSON (numbers at and past their limits, exponents, nulls, repeated and unknown names, two cases
  in one file, a file cut at every byte, a report fed back in), odd names, links, pipes and a full
  disk. Each gave the right report, or the promised exit code.
- A caller in another project, with a freeze and a decision. It got the command's report.
- A million levies over 9,999 years, with 100 later decisions and the longest freeze: under 5 s, and
  about 1 GB. 92,233 of the largest levies add up, and one more is refused as too large.

### For the owner to decide
Each of these is deliberate or already known, but could cost a user. The worst come first. Unless
it says otherwise, each starts from examples/freeze.json, whose refund is $6,654.92.

1. **A case that stops inside a freeze can pass for finished.** Make `original_taxable_value` 340000,
   and keep only 2021. The statement says "The refund is $0.00." and "The appeal doesn't lower the
   taxable value in any year.", with nothing to check. With all five years, paid as billed, the refund
   is $1,483.98. The ticket says that "To check" goes by each year's gap, and README.md warns of this.
   Should it also ask for the refundable years that are left out while a freeze is still running?
2. **A missing space or a mark gets a levy refunded twice.** In each year, list the levy as both
   "SD 12" and "SD12". The refund is $13,309.84, with nothing to check. So it is with a straight and a
   curly apostrophe in "St. Mary's", or with "Total:", "Totals" or "Total Tax" beside "City".
   NOTES.md says that names that differ only in spacing are refused. That holds for extra spaces, but
   not for a space against none: a test keeps "School 1 2" apart from "School 12" on purpose.
   Should such names be refused or pointed out? If not, NOTES.md's line should be narrower.
3. **A resetting sale ends the freeze,** which is NOTES.md's open question. With one in 2022, the
   refund is $0.00. The statement does name the sale as the cause.
4. **A body that's left out of every year goes unnoticed.** Without School, examples/house.json
   refunds $974.48 in place of $2,092.35, with nothing to check. Only a bill's total could catch it.
5. **One low market value ends the benefit for good,** as an earlier ticket settled. In
   examples/house.json, make 2022's 345000, with the bills paid as rebuilt, and the refund is $0.00.
   That's too little where a temporary reduction springs back, and nothing in the statement says so.

Other named gaps were tried, and "To check" pointed out the payments in each: an addition with a
stray zero that stays within the market value, an overpayment, and an old year that was never paid.

## 2027-01-09, at d1ae3a1 (a second look at the same code)

**No bug found.** This looked where the review above didn't. Its five questions are still open.

### What was tried
- 6,000 random cases through the built command, against a separate model of the benefit, each
  decision's benefit, their causes, and "To check". The entries, their order and their lines in the
  statement all agreed. So did the summary's sentence on the benefit, and the column "Runs out".
- README.md says that the cause "rounding" isn't proved of a decision's own benefit. The cases had it
  for 352 later decisions, and each time falling prices had shrunk the gap below a dollar.
- 1,000 of those cases through a caller in another project, which has its own module named `cases`.
  It got the command's JSON, and each `Case` and `Report` was the same after a trip through JSON.
- Decimals in quotes, with a float's noise, with 3 million digits, or with digits or exponents that
  would wrap around in 64 bits, and 11 ways to write `sale`. Each was read exactly, or refused.
- Names in the tables and in refusals: wide, right-to-left, with terminal escapes, at the limits of 80
  characters and 1,000 bytes, and of 10 MB. None let an escape through, or took a second.
- Odd command lines and file names, a byte-order mark, UTF-16, a closed input or output, a closed or
  full standard error, and slow non-blocking pipes. Each gave the right report or exit code.

### For the owner to decide
Each follows the rules, but could cost a user. The worst come first. Unless it says otherwise, each
starts from examples/freeze.json, whose refund is $6,654.92.

1. **A slip in the appeal itself goes unnoticed.** "To check" compares payments with the original
   values, so it can't see one. Give `corrected_market_value` as 60000, the reduction that was won, in
   place of 340000: the refund is $29,563.96. Give `claim_year` as 2021, the year appealed: it's
   $7,854.92, of which $1,200.00 is really too old. Neither has anything to check. The table of values
   shows the first, but no report gives the claim's year. Should the statement say which years it covers?
2. **A seller's refund and a buyer's are added together.** In examples/house.json, give 2026, the year
   of the resetting sale, a decision with a `corrected_market_value` of 500000. It says "The refund is
   $3,165.46.", of which $2,092.35 is from before the sale and $1,073.11 from after it. The tables show
   both, but the statement no longer mentions a sale at all. Should it, where the total spans one?
3. **More names get a levy refunded twice,** as in question 2 above. In each year, list the levy as both
   "Miami-Dade" and "Miami‑Dade", whose hyphen is the non-breaking U+2011. They look the same, and the
   refund is $13,309.84, with nothing to check. So it is with "Doña Ana" and "Dona Ana", and with the
   Turkish "Işık" and "IŞIK". NOTES.md says that names that differ only in capitals are refused, which
   that last pair contradicts. It's listed here since Unicode's default rules keep the two apart too.
4. **A bill that was already corrected is counted as owing.** In examples/house.json, make School's
   `paid` in 2025 2803.30, which is the corrected tax in full. The refund is right, but it says
   "Another $473.32 comes off tax that hasn't been paid.", though nothing more is owed. "To check" does
   list the payment. Should it say so when a payment is exactly the corrected tax?
