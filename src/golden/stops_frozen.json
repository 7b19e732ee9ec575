{
  "rules": {"cap_percent": 3, "refund_years": 3},
  "appeal": {
    "year": 2021,
    "claim_year": 2025,
    "original_taxable_value": 340000,
    "corrected_market_value": 340000,
    "freeze_years": 2
  },
  "years": [
    {"year": 2021, "market_value": 400000,
      "levies": [{"body": "City", "mills": 20, "paid": 6800.0}]}
  ]
}
