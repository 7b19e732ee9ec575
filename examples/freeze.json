{
  "rules": {"cap_percent": 3, "refund_years": 3},
  "appeal": {
    "year": 2021,
    "claim_year": 2025,
    "original_taxable_value": 400000,
    "corrected_market_value": 340000,
    "freeze_years": 2
  },
  "years": [
    {"year": 2021, "market_value": 400000,
      "levies": [{"body": "City", "mills": 20, "paid": 8000}]},
    {"year": 2022, "market_value": 450000,
      "levies": [{"body": "City", "mills": 20, "paid": 8240}]},
    {"year": 2023, "market_value": 480000,
      "levies": [{"body": "City", "mills": 20, "paid": 8487.2}]},
    {"year": 2024, "market_value": 500000,
      "levies": [{"body": "City", "mills": 20, "paid": 8741.8}]},
    {"year": 2025, "market_value": 520000,
      "levies": [{"body": "City", "mills": 20, "paid": 9004.04}]}
  ]
}
