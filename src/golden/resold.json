{
  "rules": {"cap_percent": 3, "refund_years": 5},
  "appeal": {
    "year": 2022,
    "claim_year": 2026,
    "original_taxable_value": 300000,
    "corrected_market_value": 250000
  },
  "years": [
    {"year": 2022, "market_value": 300000,
      "levies": [{"body": "County", "mills": 5, "exemption": 50000, "paid": 1250},
        {"body": "School", "mills": 10, "paid": 3000}]},
    {"year": 2023, "market_value": 330000,
      "levies": [{"body": "County", "mills": 5, "exemption": 50000, "paid": 1295},
        {"body": "School", "mills": 10, "paid": 3090}]},
    {"year": 2024, "market_value": 500000, "sale": "resetting",
      "decision": {"corrected_market_value": 420000},
      "levies": [{"body": "County", "mills": 5, "exemption": 50000, "paid": 2250},
        {"body": "School", "mills": 10, "paid": 5000}]},
    {"year": 2025, "market_value": 560000,
      "levies": [{"body": "County", "mills": 5, "exemption": 50000, "paid": 2325},
        {"body": "School", "mills": 10, "paid": 5150}]},
    {"year": 2026, "market_value": 600000, "sale": "resetting",
      "levies": [{"body": "County", "mills": 5, "exemption": 50000, "paid": 2750},
        {"body": "School", "mills": 10, "paid": 6000}]}
  ]
}
