{
  "rules": {"cap_percent": 3, "refund_years": 3},
  "appeal": {
    "year": 2024,
    "claim_year": 2025,
    "original_taxable_value": 300001,
    "corrected_market_value": 300000
  },
  "years": [
    {"year": 2024, "market_value": 320000,
      "levies": [{"body": "City", "mills": 10, "paid": 3000.01}]},
    {"year": 2025, "market_value": 320000, "inflation_percent": -2,
      "levies": [{"body": "City", "mills": 10, "paid": 2940}]}
  ]
}
