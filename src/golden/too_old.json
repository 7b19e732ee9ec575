{
  "rules": {"cap_percent": 3, "refund_years": 1},
  "appeal": {
    "year": 2022,
    "claim_year": 2025,
    "original_taxable_value": 400000,
    "corrected_market_value": 340000
  },
  "years": [
    {"year": 2022, "market_value": 400000},
    {"year": 2023, "market_value": 450000,
      "decision": {"corrected_market_value": 300000},
      "levies": [{"body": "County", "mills": 10, "paid": 4120}]},
    {"year": 2024, "market_value": 520000, "additions": 40000,
      "levies": [{"body": "County", "mills": 10, "paid": 4643.6}]}
  ]
}
