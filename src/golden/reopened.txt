The refund is $490.00.
Another $280.50 comes off tax that hasn't been paid.
The benefit runs out in 2026, when the corrected value reaches the market value.

Taxable value
Year   Market  Original  Corrected  Difference
2021  190,000   200,000    190,000      10,000
2022  205,000   205,000    205,000           0
2023  230,000   225,500    225,500           0
2024  210,000   258,050    210,000      48,050
2025  250,000   250,000    231,000      19,000
2026  252,000   252,000    252,000           0

Refunds by year
Year  Body    Original tax  Corrected tax      Paid  Refund  Unpaid  Too old
2021  County      2,000.00       1,900.00  2,000.00  100.00    0.00     0.00
2021  Total                                          100.00    0.00     0.00
2022  County      2,050.00       2,050.00  2,050.00    0.00    0.00     0.00
2022  Total                                            0.00    0.00     0.00
2023  County      2,255.00       2,255.00  2,255.00    0.00    0.00     0.00
2023  Total                                            0.00    0.00     0.00
2024  County      2,580.50       2,100.00  2,300.00  200.00  280.50     0.00
2024  Total                                          200.00  280.50     0.00
2025  County      2,500.00       2,310.00  2,500.00  190.00    0.00     0.00
2025  Total                                          190.00    0.00     0.00
2026  County      2,520.00       2,520.00  2,520.00    0.00    0.00     0.00
2026  Total                                            0.00    0.00     0.00

Refunds by taxing body
Body    Refund  Unpaid  Too old
County  490.00  280.50     0.00
Total   490.00  280.50     0.00

Refunds by decision
Year   Runs out     Refund  Unpaid  Too old
2021   2022         100.00    0.00     0.00
2023   never began    0.00    0.00     0.00
2024   2026         390.00  280.50     0.00
Total               490.00  280.50     0.00

To check
2023: the decision sets the taxable value at $228,000, but it's already $225,500.
2024: County was paid $2,300.00, but its original tax works out to $2,580.50.
