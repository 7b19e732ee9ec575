{
  "rules": {"cap_percent": 10, "refund_years": 5},
  "appeal": {
    "year": 2021,
    "claim_year": 2026,
    "original_taxable_value": 200000,
    "corrected_market_value": 190000
  },
  "years": [
    {"year": 2021, "market_value": 200000,
      "levies": [{"body": "County", "mills": 10, "paid": 2000}]},
    {"year": 2022, "market_value": 205000,
      "levies": [{"body": "County", "mills": 10, "paid": 2050}]},
    {"year": 2023, "market_value": 240000,
      "decision": {"corrected_market_value": 230000, "corrected_taxable_value": 228000},
      "levies": [{"body": "County", "mills": 10, "paid": 2255}]},
    {"year": 2024, "market_value": 260000, "additions": 10000,
      "decision": {"corrected_market_value": 210000},
      "levies": [{"body": "County", "mills": 10, "paid": 2300}]},
    {"year": 2025, "market_value": 250000,
      "levies": [{"body": "County", "mills": 10, "paid": 2500}]},
    {"year": 2026, "market_value": 252000,
      "levies": [{"body": "County", "mills": 10, "paid": 2520}]}
  ]
}
