The refund is $2,272.32.
The benefit hasn't run out: in 2026 the taxable value is still $7,416 lower.

Taxable value
Year   Market  Original  Corrected  Difference
2022  250,000   300,000    250,000      50,000
2023  320,000   294,000    245,000      49,000
2024  240,000   240,000    240,000           0
2025  330,000   247,200    240,000       7,200
2026  350,000   254,616    247,200       7,416

Refunds by year
Year  Body   Original tax  Corrected tax      Paid    Refund  Unpaid  Too old
2022  City       6,000.00       5,000.00  6,000.00  1,000.00    0.00     0.00
2022  Total                                         1,000.00    0.00     0.00
2023  City       5,880.00       4,900.00  5,880.00    980.00    0.00     0.00
2023  Total                                           980.00    0.00     0.00
2024  City       4,800.00       4,800.00  4,800.00      0.00    0.00     0.00
2024  Total                                             0.00    0.00     0.00
2025  City       4,944.00       4,800.00  4,944.00    144.00    0.00     0.00
2025  Total                                           144.00    0.00     0.00
2026  City       5,092.32       4,944.00  5,092.32    148.32    0.00     0.00
2026  Total                                           148.32    0.00     0.00

Refunds by taxing body
Body     Refund  Unpaid  Too old
City   2,272.32    0.00     0.00
Total  2,272.32    0.00     0.00
