The refund is $3,958.50.
The benefit runs out in 2026, when a sale resets the value.

Taxable value
Year   Market  Original  Corrected  Difference
2022  250,000   300,000    250,000      50,000
2023  330,000   309,000    257,500      51,500
2024  420,000   500,000    420,000      80,000
2025  560,000   515,000    432,600      82,400
2026  600,000   600,000    600,000           0

Refunds by year
Year  Body    Original tax  Corrected tax      Paid    Refund  Unpaid  Too old
2022  County      1,250.00       1,000.00  1,250.00    250.00    0.00     0.00
2022  School      3,000.00       2,500.00  3,000.00    500.00    0.00     0.00
2022  Total                                            750.00    0.00     0.00
2023  County      1,295.00       1,037.50  1,295.00    257.50    0.00     0.00
2023  School      3,090.00       2,575.00  3,090.00    515.00    0.00     0.00
2023  Total                                            772.50    0.00     0.00
2024  County      2,250.00       1,850.00  2,250.00    400.00    0.00     0.00
2024  School      5,000.00       4,200.00  5,000.00    800.00    0.00     0.00
2024  Total                                          1,200.00    0.00     0.00
2025  County      2,325.00       1,913.00  2,325.00    412.00    0.00     0.00
2025  School      5,150.00       4,326.00  5,150.00    824.00    0.00     0.00
2025  Total                                          1,236.00    0.00     0.00
2026  County      2,750.00       2,750.00  2,750.00      0.00    0.00     0.00
2026  School      6,000.00       6,000.00  6,000.00      0.00    0.00     0.00
2026  Total                                              0.00    0.00     0.00

Refunds by taxing body
Body      Refund  Unpaid  Too old
County  1,319.50    0.00     0.00
School  2,639.00    0.00     0.00
Total   3,958.50    0.00     0.00

Refunds by decision
Year   Runs out    Refund  Unpaid  Too old
2022   2024      1,522.50    0.00     0.00
2024   2026      2,436.00    0.00     0.00
Total            3,958.50    0.00     0.00

To check
2024: $1,522.50 of the refund is from before this year's sale, and may be another owner's.
