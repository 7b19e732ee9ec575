The refund is $1,215.32.
Another $600.00 is too old for a refund.
The benefit hasn't run out: in 2025 the taxable value is still $25,132 lower.

Taxable value
Year   Market  Original  Corrected  Difference
2021  340,000   400,000    340,000      60,000
2022  450,000   412,000    340,000      72,000
2023  480,000   480,000    480,000           0
2024  470,000   494,400    470,000      24,400
2025  540,000   509,232    484,100      25,132

Refunds by year
Year  Body   Original tax  Corrected tax      Paid  Refund  Unpaid  Too old
2021  City       4,000.00       3,400.00  4,000.00    0.00    0.00   600.00
2021  Total                                           0.00    0.00   600.00
2022  City       4,120.00       3,400.00  4,120.00  720.00    0.00     0.00
2022  Total                                         720.00    0.00     0.00
2023  City       4,800.00       4,800.00  4,800.00    0.00    0.00     0.00
2023  Total                                           0.00    0.00     0.00
2024  City       4,944.00       4,700.00  4,944.00  244.00    0.00     0.00
2024  Total                                         244.00    0.00     0.00
2025  City       5,092.32       4,841.00  5,092.32  251.32    0.00     0.00
2025  Total                                         251.32    0.00     0.00

Refunds by taxing body
Body     Refund  Unpaid  Too old
City   1,215.32    0.00   600.00
Total  1,215.32    0.00   600.00

Refunds by decision
Year   Runs out    Refund  Unpaid  Too old
2021   2023        720.00    0.00   600.00
2024   not yet     495.32    0.00     0.00
Total            1,215.32    0.00   600.00

To check
2023: $720.00 of the refund is from before this year's sale, and may be another owner's.
