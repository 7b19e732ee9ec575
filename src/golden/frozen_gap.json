{
  "rules": {"cap_percent": 3, "refund_years": 3},
  "appeal": {
    "year": 2024,
    "claim_year": 2025,
    "original_taxable_value": 200000,
    "corrected_market_value": 280000,
    "freeze_years": 9999
  },
  "years": [
    {"year": 2024, "market_value": 300000,
      "levies": [{"body": "City", "mills": 20, "paid": 4000}]},
    {"year": 2025, "market_value": 320000,
      "levies": [{"body": "City", "mills": 20, "paid": 4120}]}
  ]
}
