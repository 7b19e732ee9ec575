The refund is $1,895.65.
Another $473.32 comes off tax that hasn't been paid.
Another $1,503.99 is too old for a refund.
The benefit runs out in 2026, when a sale resets the value.

Taxable value
Year   Market  Original  Corrected  Difference
2021  340,000   400,000    340,000      60,000
2022  455,000   412,000    350,200      61,800
2023  530,000   464,360    400,706      63,654
2024  560,000   475,504    410,322      65,182
2025  575,000   489,769    422,631      67,138
2026  590,000   590,000    590,000           0

Refunds by year
Year  Body    Original tax  Corrected tax      Paid  Refund  Unpaid  Too old
2021  County      1,793.19       1,485.79  1,793.19    0.00    0.00   307.40
2021  School      2,718.75       2,283.75  2,718.75    0.00    0.00   435.00
2021  Total                                            0.00    0.00   742.40
2022  County      1,836.57       1,523.03  1,836.57    0.00    0.00   313.54
2022  School      2,805.75       2,357.70  2,805.75    0.00    0.00   448.05
2022  Total                                            0.00    0.00   761.59
2023  County      2,081.50       1,761.74  2,081.50  319.76    0.00     0.00
2023  School      3,141.42       2,686.30  3,141.42  455.12    0.00     0.00
2023  Total                                          774.88    0.00     0.00
2024  County      2,116.20       1,792.03  2,116.20  324.17    0.00     0.00
2024  School      3,221.10       2,755.05  3,221.10  466.05    0.00     0.00
2024  Total                                          790.22    0.00     0.00
2025  County      2,165.16       1,834.61  2,165.16  330.55    0.00     0.00
2025  School      3,276.62       2,803.30  2,803.30    0.00  473.32     0.00
2025  Total                                          330.55  473.32     0.00
2026  County      2,631.64       2,631.64  2,631.64    0.00    0.00     0.00
2026  School      3,983.25       3,983.25  3,983.25    0.00    0.00     0.00
2026  Total                                            0.00    0.00     0.00

Refunds by taxing body
Body      Refund  Unpaid   Too old
County    974.48    0.00    620.94
School    921.17  473.32    883.05
Total   1,895.65  473.32  1,503.99

To check
2025: School was paid $2,803.30, its corrected tax, so this saving may already have been given.
