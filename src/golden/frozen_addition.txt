The refund is $5,000.48.
The benefit runs out in 2026, when a sale resets the value.

Taxable value
Year   Market  Original  Corrected  Difference
2022  250,000   300,000    250,000      50,000
2023  380,000   349,000    290,000      59,000
2024  400,000   359,470    290,000      69,470
2025  420,000   370,254    298,700      71,554
2026  440,000   440,000    440,000           0

Refunds by year
Year  Body   Original tax  Corrected tax      Paid    Refund  Unpaid  Too old
2022  City       6,000.00       5,000.00  6,000.00  1,000.00    0.00     0.00
2022  Total                                         1,000.00    0.00     0.00
2023  City       6,980.00       5,800.00  6,980.00  1,180.00    0.00     0.00
2023  Total                                         1,180.00    0.00     0.00
2024  City       7,189.40       5,800.00  7,189.40  1,389.40    0.00     0.00
2024  Total                                         1,389.40    0.00     0.00
2025  City       7,405.08       5,974.00  7,405.08  1,431.08    0.00     0.00
2025  Total                                         1,431.08    0.00     0.00
2026  City       8,800.00       8,800.00  8,800.00      0.00    0.00     0.00
2026  Total                                             0.00    0.00     0.00

Refunds by taxing body
Body     Refund  Unpaid  Too old
City   5,000.48    0.00     0.00
Total  5,000.48    0.00     0.00
