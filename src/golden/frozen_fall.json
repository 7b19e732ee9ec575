{
  "rules": {"cap_percent": 3, "refund_years": 3},
  "appeal": {
    "year": 2022,
    "claim_year": 2025,
    "original_taxable_value": 300000,
    "corrected_market_value": 250000,
    "freeze_years": 3
  },
  "years": [
    {"year": 2022, "market_value": 300000,
      "levies": [{"body": "City", "mills": 20, "paid": 6000}]},
    {"year": 2023, "market_value": 320000, "inflation_percent": -2,
      "levies": [{"body": "City", "mills": 20, "paid": 5880}]},
    {"year": 2024, "market_value": 240000,
      "levies": [{"body": "City", "mills": 20, "paid": 4800}]},
    {"year": 2025, "market_value": 330000,
      "levies": [{"body": "City", "mills": 20, "paid": 4944}]},
    {"year": 2026, "market_value": 350000,
      "levies": [{"body": "City", "mills": 20, "paid": 5092.32}]}
  ]
}
