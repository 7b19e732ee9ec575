The refund is $6,671.00.
The benefit hasn't run out: in 2025 the taxable value is still $97,190 lower.

Taxable value
Year   Market  Original  Corrected  Difference
2022  340,000   400,000    340,000      60,000
2023  330,000   412,000    330,000      82,000
2024  400,000   424,360    330,000      94,360
2025  500,000   437,090    339,900      97,190

Refunds by year
Year  Body   Original tax  Corrected tax      Paid    Refund  Unpaid  Too old
2022  City       8,000.00       6,800.00  8,000.00  1,200.00    0.00     0.00
2022  Total                                         1,200.00    0.00     0.00
2023  City       8,240.00       6,600.00  8,240.00  1,640.00    0.00     0.00
2023  Total                                         1,640.00    0.00     0.00
2024  City       8,487.20       6,600.00  8,487.20  1,887.20    0.00     0.00
2024  Total                                         1,887.20    0.00     0.00
2025  City       8,741.80       6,798.00  8,741.80  1,943.80    0.00     0.00
2025  Total                                         1,943.80    0.00     0.00

Refunds by taxing body
Body     Refund  Unpaid  Too old
City   6,671.00    0.00     0.00
Total  6,671.00    0.00     0.00

Refunds by decision
Year   Runs out       Refund  Unpaid  Too old
2022   not yet      6,065.00    0.00     0.00
2023   not yet        606.00    0.00     0.00
2024   never began      0.00    0.00     0.00
Total               6,671.00    0.00     0.00

To check
2024: the decision sets the taxable value at $335,000, but it's already $330,000.
