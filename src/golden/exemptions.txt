The refund is $450.21.
The benefit hasn't run out: in 2024 the taxable value is still $50,001 lower.

Taxable value
Year   Market  Original  Corrected  Difference
2024  200,000   250,001    200,000      50,001

Refunds by year
Year  Body    Original tax  Corrected tax    Paid  Refund  Unpaid  Too old
2024  County        875.88         675.68  875.88  200.20    0.00     0.00
2024  School        250.01           0.00  250.01  250.01    0.00     0.00
2024  Total                                        450.21    0.00     0.00

Refunds by taxing body
Body    Refund  Unpaid  Too old
County  200.20    0.00     0.00
School  250.01    0.00     0.00
Total   450.21    0.00     0.00
