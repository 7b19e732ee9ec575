The refund is $1,000.00.
The benefit hasn't run out: in 2023 the taxable value is still $103,000 lower.

Taxable value
Year   Market  Original  Corrected  Difference
2022  300,000   400,000    300,000     100,000
2023  450,000   412,000    309,000     103,000

Refunds by year
Year  Body   Original tax  Corrected tax      Paid    Refund  Unpaid  Too old
2022  City       4,000.00       3,000.00  4,100.00  1,000.00    0.00     0.00
2022  Total                                         1,000.00    0.00     0.00
2023  Total                                             0.00    0.00     0.00

Refunds by taxing body
Body     Refund  Unpaid  Too old
City   1,000.00    0.00     0.00
Total  1,000.00    0.00     0.00

To check
2022: City was paid $4,100.00, but its original tax works out to $4,000.00.
2023: the taxable value is lower, but no levies were given.
2024: the benefit may have lasted, but this year wasn't given.
2025: the benefit may have lasted, but this year wasn't given.
