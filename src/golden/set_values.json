{
  "rules": {"cap_percent": 5, "refund_years": 3},
  "appeal": {
    "year": 2023,
    "claim_year": 2025,
    "original_taxable_value": 200000,
    "corrected_market_value": 150000
  },
  "years": [
    {"year": 2023, "market_value": 200000},
    {"year": 2024, "market_value": 260000,
      "decision": {"corrected_market_value": 220000, "corrected_taxable_value": 205000},
      "levies": [{"body": "County", "mills": 10, "paid": 2000}]},
    {"year": 2025, "market_value": 280000,
      "decision": {"corrected_market_value": 230000, "corrected_taxable_value": 160000},
      "levies": [{"body": "County", "mills": 10, "paid": 2205}]}
  ]
}
