The refund is $2,436.00.
The benefit hasn't run out: in 2025 the taxable value is still $61,800 lower.

Taxable value
Year   Market  Original  Corrected  Difference
2024  340,000   400,000    340,000      60,000
2025  450,000   412,000    350,200      61,800

Refunds by year
Year  Body   Original tax  Corrected tax      Paid    Refund  Unpaid  Too old
2024  City       8,000.00       6,800.00  8,000.00  1,200.00    0.00     0.00
2024  Total                                         1,200.00    0.00     0.00
2025  City       8,240.00       7,004.00  8,240.00  1,236.00    0.00     0.00
2025  Total                                         1,236.00    0.00     0.00

Refunds by taxing body
Body     Refund  Unpaid  Too old
City   2,436.00    0.00     0.00
Total  2,436.00    0.00     0.00
