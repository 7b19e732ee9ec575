{
  "rules": {"cap_percent": 3, "refund_years": 3},
  "appeal": {
    "year": 2023,
    "claim_year": 2024,
    "original_taxable_value": 500000,
    "corrected_market_value": 450000,
    "corrected_taxable_value": 440000
  },
  "years": [
    {"year": 2023, "market_value": 500000, "sale": "resetting",
      "levies": [{"body": "City", "mills": 10, "paid": 5000}]},
    {"year": 2024, "market_value": 540000,
      "levies": [{"body": "City", "mills": 10, "paid": 5150}]}
  ]
}
