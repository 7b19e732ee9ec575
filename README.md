# Assessment Appeal Carried Forward

This library, with its small command, works out what a successful property valuation appeal is
worth. Where taxable value may rise only so fast, a house that was overvalued in one year is
overtaxed in the later years too. The library carries the corrected value through each later year's
cap, additions and sales, and rebuilds the bills. It returns the refunds by year and taxing body, and
the year that the benefit runs out. If later years were won too, it corrects them all, and shows what
each decision is worth.

Before you rely on a refund, read [the limits](#limits) and
[what's proved](#whats-proved-and-whats-tested).

## A first case

A house was taxed on $400,000 in 2023, and an appeal proved that it was worth $340,000. Taxable value
may rise by 3% a year, and a sale resets it in 2025. The refund is claimed in 2025, and a claim reaches
back one year. This is that case, as [examples/small.json](examples/small.json) has it:

```json
{
  "rules": {"cap_percent": 3, "refund_years": 1},
  "appeal": {
    "year": 2023,
    "claim_year": 2025,
    "original_taxable_value": 400000,
    "corrected_market_value": 340000
  },
  "years": [
    {"year": 2023, "market_value": 400000,
      "levies": [{"body": "City", "mills": 20, "paid": 8000}]},
    {"year": 2024, "market_value": 450000,
      "levies": [{"body": "City", "mills": 20, "paid": 8240}]},
    {"year": 2025, "market_value": 480000, "sale": "resetting",
      "levies": [{"body": "City", "mills": 20, "paid": 9600}]}
  ]
}
```

Build the command in this folder, and run it on the case:

    stet build
    tmp/main examples/small.json

The answer is a statement for the owner:

```text
The refund is $1,236.00.
Another $1,200.00 is too old for a refund.
The benefit runs out in 2025, when a sale resets the value.

Taxable value
Year   Market  Original  Corrected  Difference
2023  340,000   400,000    340,000      60,000
2024  450,000   412,000    350,200      61,800
2025  480,000   480,000    480,000           0

Refunds by year
Year  Body   Original tax  Corrected tax      Paid    Refund  Unpaid   Too old
2023  City       8,000.00       6,800.00  8,000.00      0.00    0.00  1,200.00
2023  Total                                             0.00    0.00  1,200.00
2024  City       8,240.00       7,004.00  8,240.00  1,236.00    0.00      0.00
2024  Total                                         1,236.00    0.00      0.00
2025  City       9,600.00       9,600.00  9,600.00      0.00    0.00      0.00
2025  Total                                             0.00    0.00      0.00

Refunds by taxing body
Body     Refund  Unpaid   Too old
City   1,236.00    0.00  1,200.00
Total  1,236.00    0.00  1,200.00
```

The year 2023 is too old for a refund, but its corrected value still lowers the tax for 2024.
[examples/house.json](examples/house.json) is a fuller case, with two taxing bodies, an addition and a
short payment, and [examples/house.txt](examples/house.txt) is its statement.

With `--json`, the command writes the same report as JSON. With no file, it reads the case from
standard input. It exits with 1 if the case is [refused](#refusals), 2 if the command line or the file
can't be read, and 3 if output was lost.

## Writing a case

The fields are the same in JSON as in [the library](#the-library). Values are whole dollars.
"Taxable value" is the capped value, before exemptions. Where property is assessed at a fraction of
its worth, give that fraction as the market value.

| Field | Meaning |
|-|-|
| `rules.cap_percent` | The most that taxable value may rise in a year |
| `rules.refund_years` | How far back a claim reaches. With 3, a claim in 2026 covers 2023 onward |
| `appeal.year`, `claim_year` | The tax year that was overvalued, and the year the refund was claimed |
| `appeal.original_taxable_value` | The value on that year's roll |
| `appeal.corrected_market_value` | The market value that the appeal proved |
| `appeal.corrected_taxable_value` | Optional, for a decision that sets it. Otherwise it's the lower of the two above |
| `appeal.freeze_years` | Optional. How many years after the appeal's are [frozen](#a-freeze), from 0 to 9999 |
| `years` | The appeal's year and each later one, in order. Add future years to look ahead |
| `year`, `market_value` | The market value as it was assessed, with any additions in it |
| `inflation_percent` | Optional. It takes the place of the cap if it's lower, and may be negative |
| `additions` | Optional. The value added, not the cost, by improvements that are first taxed that year |
| `sale` | Optional. `"resetting"` or `"exempt"`, in the year that it takes effect on the roll |
| `decision` | Optional, after the appeal's year. It has a `corrected_market_value`, and may have a `corrected_taxable_value` |
| `levies` | Optional. One for each taxing body, with the fields below |
| `body`, `mills` | Its name, and its tax for each $1,000 of value |
| `exemption_percent`, `exemption` | Optional. The percent comes off first, and then the dollars |
| `paid` | The tax that was paid, without fees, penalties or interest |

Each year's taxable value is last year's plus the cap, rounded down to a dollar, plus additions, and
no more than the market value. A resetting sale makes it the market value. Each body's tax is
rounded to the nearest cent. The *saving* is the original tax less the corrected tax. It's a
`refund` so far as it was paid, and otherwise `unpaid`, or else it's all `too_old`.
[NOTES.md](NOTES.md) has the finer points.

### A freeze

In some states, and in many settlements, the value that was won is held for a few years. Give the
`appeal` a `freeze_years`, in JSON or in the library. With 2, an appeal of 2021 freezes 2022 and
2023, as in [examples/freeze.json](examples/freeze.json):

    tmp/main examples/freeze.json

Its statement, [examples/freeze.txt](examples/freeze.txt), has these values. The refund is $6,654.92,
and would be $5,170.94 without the freeze.

    Taxable value
    Year   Market  Original  Corrected  Difference
    2021  340,000   400,000    340,000      60,000
    2022  450,000   412,000    340,000      72,000
    2023  480,000   424,360    340,000      84,360
    2024  500,000   437,090    350,200      86,890
    2025  520,000   450,202    360,706      89,496

- In a frozen year, the corrected taxable value is no more than last year's plus this year's
  additions. If the market, falling prices or a later decision give less, the lower stands, and the
  freeze goes on from it. The original values don't change.
- Afterward, the cap starts from the last frozen value, with no catching up.
- Years that are too old for a refund count toward the freeze, and it may reach past the case's last.
- **A resetting sale after the appeal's year ends the freeze for good,** from the sale's year on,
  since no correction carries past one. An exempt sale doesn't.
- A frozen year can open a gap, even if the appeal lowered no taxable value in its own year, or the
  two values had met. So if the freeze covers the year after the last that's given, "To check" asks
  for the later years, as it does when a gap is still open.
- The freeze counts in the appeal's share, and later decisions' shares are what they add to that.

### Later decisions

A wrong floor area is in every later assessment too, so a settlement often covers several years.
Enter the first as the `appeal`, and give each of the others a `decision`:

    {"year": 2022, "market_value": 416000,
      "decision": {"corrected_market_value": 353600},
      "levies": [{"body": "City", "mills": 22, "paid": 9152}]},

In the library, that field is `decision: Decision { corrected_market_value: 353_600 }`.

- That year's corrected taxable value is first worked out as usual, with the cap, additions and any
  reset or freeze. It's then lowered to the decision's market value, and to any taxable value that it
  sets, where those are lower. It's never raised, and later years carry on from it.
- The report gives the corrected market value for that year. The original values don't change, and
  additions are still checked against the `market_value` that's given.
- A resetting sale ends every earlier decision. One in the sale's year, or later, starts afresh.
- One claim year covers them all. A decision in a year that's too old still passes its value on, and
  one after the claim's year is allowed, to look ahead.

So the benefit can stop and start again. It runs out in the year after the last that has a gap in
taxable value. It continues if the last year has a gap, and never began if no year has.

### What each decision is worth

The report's `decisions` lists the appeal and then each later decision, each with its `year`,
`saving` and `benefit`. It compares the case with that decision and all earlier ones against the
case with the earlier ones alone, leaving later decisions out of both. The appeal is compared with
the original values. `saving` is the difference in the total, and `benefit` describes the gap
between those two taxable values. The shares add up to the total, and none is negative.

If there's a later decision, the statement has a table of them.
[examples/settlement.json](examples/settlement.json) has six years that were all won:

    tmp/main examples/settlement.json

Its statement, [examples/settlement.txt](examples/settlement.txt), ends as follows. The first row is
all that the appeal of 2021 would have won by itself.

    Refunds by decision
    Year   Runs out    Refund  Unpaid   Too old
    2021   2024        466.40    0.00  2,244.00
    2022   2025        980.85    0.00    448.80
    2023   2026      1,489.31    0.00      0.00
    2024   not yet   1,538.57    0.00      0.00
    2025   not yet   1,060.29    0.00      0.00
    2026   not yet     527.34    0.00      0.00
    Total            6,062.76    0.00  2,692.80

"Runs out" says "never began" for a decision that lowers no taxable value.

## To check

Read these before you file the refund, since each may mean that it's wrong. The statement ends with
them. The `Report` and its JSON have the same ones, in the same order, in their last field,
`to_check`, which is empty if there are none. In JSON each has a `kind`, a `year` and any fields
shown here. They go by year. Within a year a sale comes first, then a set value, then the payments,
and then the missing bodies, in the order that they first appear in the case.

| `kind` | Fields | Meaning |
|-|-|-|
| `refund_spans_sale` | `refund_before` | A resetting sale has some refund in earlier years, and some in its own or later. `refund_before` is the refund of all the earlier years |
| `set_value_not_used` | `set_value` | A later decision sets a taxable value above the one that its year ends up with. The lower stands |
| `paid_as_corrected` | `body` | A payment isn't the rebuilt original tax, but is exactly the corrected tax, so the saving may already have been given |
| `payment_differs` | `body` | A payment is neither the rebuilt original tax nor the corrected tax |
| `no_levies` | | A refundable year has a gap in taxable value, but no levies |
| `year_not_given` | | The case stops short of a refundable year up to the claim's, with a gap still open or the freeze still running |
| `missing_body` | `body`, `later_years` | A body has a levy somewhere in the case, but not in a refundable year that has a gap and other levies |

For a year that's not given, the statement says that "the benefit may have lasted" if the last year
has a gap, and otherwise that "the freeze may lower the value". Both list the same years, frozen or
not, since a gap that the freeze opens can outlast it.

A missing body is pointed out once, at the first year that it's missing from, and `later_years`
counts the others. If a body charged nothing in a year, give it a levy of 0 mills, which counts as
given.

## Refusals

A case is refused, with the reason, wherever its refund would be a guess. In each comparison below,
equal values are allowed.

- **The JSON** is refused if a field is unknown, repeated or missing, or a number is too exact or
  [out of range](#limits). A `freeze_years` has to be a whole number, and can't be in a later decision.
- **The years** are refused unless they start with the appeal's, and run on in order with none skipped
  or repeated. A year's `additions` can't be above its `market_value`, which includes them.
- **The appeal** is refused if it's claimed before its own year, if it raises the market value or the
  taxable value, or if the original or the corrected taxable value is above its market value. If a sale
  resets the appeal's year, the original taxable value has to be the market value.
- **A later decision** is refused if it's in the appeal's own year, if its corrected market value is
  above that year's `market_value`, or if it sets a taxable value above its corrected market value. So
  is a case with more than 100 of them.
- **A taxing body** is refused if it's listed twice in a year, or if its name is like another's
  anywhere in the case, since one levy could be refunded under both. It's refused if its name is like
  "Total", as "TOTAL:" is, since a bill's total would refund each levy twice. A name that's only spacing
  and invisible characters is refused as blank.

Names are alike if they differ only in capitals, spacing, punctuation, invisible characters or how an
accent was typed, except that any run of spacing and punctuation between two digits counts as one
break. So "S.D. #12" is like "SD12", and "SD 1-2" is like "SD 1 2", but not like "SD 12".

## Limits

Some mistakes in a case can get through:

- **A wrong but valid corrected value or claim year goes unnoticed.** If you give the reduction that
  was won in place of the corrected value, or the year that was appealed in place of the claim's, the
  refund may be far too large, with nothing to check.
- **A wrong addition isn't refused** if it stays within the market value.
- **A body that's left out of every year can't be noticed.** So an empty "To check" doesn't prove that
  the case is complete.
- **The rule for alike names goes no further than it says.** "Doña" and "Dona", "Işık" and "IŞIK", and
  "Total" and "Totals" stay apart, and a levy that's entered under both of such a pair is refunded
  twice. Nor can it catch a bill's total under another name, such as "Amount due".

Some answers need care:

- **The case can't tell whether a bill was reissued.** So a bill that was paid as corrected still has
  its saving counted as `unpaid`, or as `too_old`, and the summary says so. Find out whether you've had
  that credit before you ask for it.
- **The case can't tell who owned the house.** So the refund and the summary add up every year, whoever
  paid it. A resetting sale that divides the refund is pointed out, but an exempt one isn't, and nor is
  one that all of the refund comes before.
- **Shares depend on order: each is what that decision adds to the earlier ones.** A decision that's
  worth little after the others might have been worth much more alone. To see that, enter it as the
  appeal in a case of its own.
- **Nothing has been compared with real tax bills,** and a given state's law may differ on the choices
  in [NOTES.md](NOTES.md).

The numbers have limits too:

- A value or a payment may be up to a trillion dollars. A year is from 1 to 9999, and `refund_years`
  and `freeze_years` are from 0 to 9999. A percent is from 0 to 100, or from -100 for inflation, and
  `mills` is from 0 to 1000.
- These ranges, and that a body's name isn't blank, are checked at run time. The command refuses JSON
  that breaks them, and a program that builds such a value for a `Case` panics.
- A case may have up to 100 later decisions. One with more than 92,233 levies is refused if a total is
  too large to count in cents.

## The library

Add it to your own project with `stet add DIR local/appeals`, where DIR is this folder.
[appeals.stet](appeals.stet) lists all that you can import.

`appeals.rebuild` takes a `Case` and returns a `Report`. It fails with a `Problem` if the case is
[refused](#refusals), and with `TooLarge` if a total can't be counted. This program
prints `The county owes 515.00`.

```stet
import local/appeals { Appeal, Case, Levy, Rules, TaxYear }

fn main() {
  county = Levy { body: "County", mills: 5, paid: 2060 }
  report = appeals.rebuild(Case {
    rules: Rules { cap_percent: 3, refund_years: 3 },
    appeal: Appeal {
      year: 2021,
      claim_year: 2025,
      original_taxable_value: 400_000,
      corrected_market_value: 300_000,
    },
    years: [
      TaxYear { year: 2021, market_value: 400_000 },
      TaxYear { year: 2022, market_value: 450_000, levies: [county] },
    ],
  })
  Console.print("The county owes {report.bodies["County"].refund}")
}
```

## What's proved, and what's tested

The claims are on `rebuild` in src/reports.stet, which both the command and `appeals.rebuild` call.
These are proved of every report that it returns.

These are about taxable values:

- Taxable value never exceeds that year's market value. The original value is held to the market
  value that was given, and the corrected value to the one in the report, which a win may have lowered.
- No year's additions are above the market value that was given for it.
- Each year's values are exactly what the rules above give, even in a year that's too old to refund.
- In a frozen year, the corrected value rises by no more than that year's additions.
- A resetting sale after the appeal's year ends the freeze, and the benefit of every earlier decision.
  From the sale's year until the next decision, the two values are equal and nothing is saved. A sale
  in the appeal's own year ends nothing.
- Once the two values meet, they part again only in a year that has a decision or is frozen.

These are about money:

- Each tax is exactly what that body's rate and exemptions give, once it's rounded.
- A year that's too old refunds nothing. Any other refunds exactly the saving that was paid.
- Winning never raises a value or a tax. No refund is negative, or more than that body was paid, or
  more than the decisions saved.
- The `refund`, `unpaid` and `too_old` totals add up to the cent. Each year's and each body's are the
  sums of its own bills, and the years and the bodies both add up to the grand total.
- `decisions` has the appeal and each later decision, in order. Each one's share is exactly what it
  adds to the earlier ones. The shares add up to the total, to the cent, and none is negative.

These are about the rest of the report:

- The benefit runs out in the year after the last that has a gap. Each decision's benefit does the
  same, by the gap that it adds.
- The cause that's given is a resetting sale, if that year had one. If not, it's the market value, if
  the corrected value has reached it. Otherwise it's rounding, and for the whole case's benefit it's
  proved that falling prices did shrink the gap below a dollar.
- The bodies listed are just those that have a levy, each once, in the order that they first appear.
- No two bodies have names that count as alike, no body has two bills in a year, and no name counts
  as "Total". [Which names count as alike](#refusals) is only tested.
- Each entry in `to_check` is true of the case, and nothing that fits the table above is left out.

Three more rules compare a case with a changed one, and are proved wherever both get a report:

- Adding, changing or removing a later decision changes no earlier year's entry in `years`, and no
  earlier decision's share (src/proofs/earlier_years.stet).
- Adding a freeze, or making it longer, never makes the total `refund` smaller, though a later
  decision's share may shrink. It changes no original value, and nothing in the appeal's own entry in
  `years` (src/proofs/longer_freezes.stet).
- If no year is listed as not given, then adding years up to the claim's, with no new decision, never
  changes the total `refund` (src/proofs/added_years.stet).

It's also proved that `rebuild` always ends, and never panics. It returns a report for every case
that passes the checks in src/checks.stet and has up to 92,233 levies. It refuses every case that
doesn't pass them, with a `Problem` that's true of the case.

The proofs start at the `Case` and stop at the `Report` or the `Problem`. It's only tested that:

- A case is read from JSON correctly, and a report is written as JSON correctly.
- The statement is right, including its summary and its table of decisions, and its "To check" matches
  `to_check`.
- The statement gives the right one of its two lines for a year that's not given.
- `to_check` is in the order that's given above, and no entry is in it twice.
- The right names count as alike, and as blank.
- Each refusal has the right wording, and the command has the right exit codes.
- A case of more than 92,233 levies gets its report, unless a total is too large.
- A program in another project gets the same report as the command.
- The first case and the library example run as shown, and the statements have the lines that are
  quoted from them.

The tests also compare reports with a plain model, on generated cases with values up to a trillion
dollars, fractional percents, freezes, later decisions and decisions that set the taxable value. They
try every Unicode character in a name. They run the built command on 9,999 years of 20 bodies, with
100 later decisions and with none, with the longest freeze, with a sale in every later year, and with
every bill reissued.
