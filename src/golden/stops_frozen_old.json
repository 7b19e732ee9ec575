{
  "rules": {"cap_percent": 3, "refund_years": 2},
  "appeal": {
    "year": 2020,
    "claim_year": 2025,
    "original_taxable_value": 300000,
    "corrected_market_value": 280000,
    "freeze_years": 2
  },
  "years": [
    {"year": 2020, "market_value": 300000,
      "levies": [{"body": "City", "mills": 10, "paid": 3000.0}]},
    {"year": 2021, "market_value": 270000, "sale": "exempt",
      "levies": [{"body": "City", "mills": 10, "paid": 2700.0}]}
  ]
}
