The refund is $6,062.76.
Another $2,692.80 is too old for a refund.
The benefit hasn't run out: in 2026 the taxable value is still $72,990 lower.

Taxable value
Year   Market  Original  Corrected  Difference
2021  340,000   400,000    340,000      60,000
2022  353,600   416,000    353,600      62,400
2023  367,710   432,600    367,710      64,890
2024  382,500   450,000    382,500      67,500
2025  397,800   468,000    397,800      70,200
2026  413,610   486,600    413,610      72,990

Refunds by year
Year  Body   Original tax  Corrected tax       Paid    Refund  Unpaid   Too old
2021  City       8,800.00       7,480.00   8,800.00      0.00    0.00  1,320.00
2021  Total                                              0.00    0.00  1,320.00
2022  City       9,152.00       7,779.20   9,152.00      0.00    0.00  1,372.80
2022  Total                                              0.00    0.00  1,372.80
2023  City       9,517.20       8,089.62   9,517.20  1,427.58    0.00      0.00
2023  Total                                          1,427.58    0.00      0.00
2024  City       9,900.00       8,415.00   9,900.00  1,485.00    0.00      0.00
2024  Total                                          1,485.00    0.00      0.00
2025  City      10,296.00       8,751.60  10,296.00  1,544.40    0.00      0.00
2025  Total                                          1,544.40    0.00      0.00
2026  City      10,705.20       9,099.42  10,705.20  1,605.78    0.00      0.00
2026  Total                                          1,605.78    0.00      0.00

Refunds by taxing body
Body     Refund  Unpaid   Too old
City   6,062.76    0.00  2,692.80
Total  6,062.76    0.00  2,692.80

Refunds by decision
Year   Runs out    Refund  Unpaid   Too old
2021   2024        466.40    0.00  2,244.00
2022   2025        980.85    0.00    448.80
2023   2026      1,489.31    0.00      0.00
2024   not yet   1,538.57    0.00      0.00
2025   not yet   1,060.29    0.00      0.00
2026   not yet     527.34    0.00      0.00
Total            6,062.76    0.00  2,692.80
