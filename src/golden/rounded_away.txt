The refund is $0.01.
The benefit runs out in 2025, when falling prices round the last of it away.

Taxable value
Year   Market  Original  Corrected  Difference
2024  300,000   300,001    300,000           1
2025  320,000   294,000    294,000           0

Refunds by year
Year  Body   Original tax  Corrected tax      Paid  Refund  Unpaid  Too old
2024  City       3,000.01       3,000.00  3,000.01    0.01    0.00     0.00
2024  Total                                           0.01    0.00     0.00
2025  City       2,940.00       2,940.00  2,940.00    0.00    0.00     0.00
2025  Total                                           0.00    0.00     0.00

Refunds by taxing body
Body   Refund  Unpaid  Too old
City     0.01    0.00     0.00
Total    0.01    0.00     0.00
