{
  "rules": {"cap_percent": 3, "refund_years": 3},
  "appeal": {
    "year": 2022,
    "claim_year": 2025,
    "original_taxable_value": 400000,
    "corrected_market_value": 300000
  },
  "years": [
    {"year": 2022, "market_value": 400000,
      "levies": [{"body": "City", "mills": 10, "paid": 4100}]},
    {"year": 2023, "market_value": 450000}
  ]
}
