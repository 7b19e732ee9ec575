The refund is $6,654.92.
Another $1,200.00 is too old for a refund.
The benefit hasn't run out: in 2025 the taxable value is still $89,496 lower.

Taxable value
Year   Market  Original  Corrected  Difference
2021  340,000   400,000    340,000      60,000
2022  450,000   412,000    340,000      72,000
2023  480,000   424,360    340,000      84,360
2024  500,000   437,090    350,200      86,890
2025  520,000   450,202    360,706      89,496

Refunds by year
Year  Body   Original tax  Corrected tax      Paid    Refund  Unpaid   Too old
2021  City       8,000.00       6,800.00  8,000.00      0.00    0.00  1,200.00
2021  Total                                             0.00    0.00  1,200.00
2022  City       8,240.00       6,800.00  8,240.00  1,440.00    0.00      0.00
2022  Total                                         1,440.00    0.00      0.00
2023  City       8,487.20       6,800.00  8,487.20  1,687.20    0.00      0.00
2023  Total                                         1,687.20    0.00      0.00
2024  City       8,741.80       7,004.00  8,741.80  1,737.80    0.00      0.00
2024  Total                                         1,737.80    0.00      0.00
2025  City       9,004.04       7,214.12  9,004.04  1,789.92    0.00      0.00
2025  Total                                         1,789.92    0.00      0.00

Refunds by taxing body
Body     Refund  Unpaid   Too old
City   6,654.92    0.00  1,200.00
Total  6,654.92    0.00  1,200.00
