{
  "rules": {"cap_percent": 3, "refund_years": 3},
  "appeal": {
    "year": 2021,
    "claim_year": 2025,
    "original_taxable_value": 400000,
    "corrected_market_value": 340000,
    "freeze_years": 4
  },
  "years": [
    {"year": 2021, "market_value": 400000,
      "levies": [{"body": "City", "mills": 10, "paid": 4000}]},
    {"year": 2022, "market_value": 450000,
      "levies": [{"body": "City", "mills": 10, "paid": 4120}]},
    {"year": 2023, "market_value": 480000, "sale": "resetting",
      "levies": [{"body": "City", "mills": 10, "paid": 4800}]},
    {"year": 2024, "market_value": 520000,
      "decision": {"corrected_market_value": 470000},
      "levies": [{"body": "City", "mills": 10, "paid": 4944}]},
    {"year": 2025, "market_value": 540000,
      "levies": [{"body": "City", "mills": 10, "paid": 5092.32}]}
  ]
}
