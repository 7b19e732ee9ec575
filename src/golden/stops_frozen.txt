The refund is $0.00.
The appeal doesn't lower the taxable value in any year.

Taxable value
Year   Market  Original  Corrected  Difference
2021  340,000   340,000    340,000           0

Refunds by year
Year  Body   Original tax  Corrected tax      Paid  Refund  Unpaid  Too old
2021  City       6,800.00       6,800.00  6,800.00    0.00    0.00     0.00
2021  Total                                           0.00    0.00     0.00

Refunds by taxing body
Body   Refund  Unpaid  Too old
City     0.00    0.00     0.00
Total    0.00    0.00     0.00

To check
2022: the freeze may lower the value, but this year wasn't given.
2023: the freeze may lower the value, but this year wasn't given.
2024: the freeze may lower the value, but this year wasn't given.
2025: the freeze may lower the value, but this year wasn't given.
