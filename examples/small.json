{
  "rules": {"cap_percent": 3, "refund_years": 1},
  "appeal": {
    "year": 2023,
    "claim_year": 2025,
    "original_taxable_value": 400000,
    "corrected_market_value": 340000
  },
  "years": [
    {"year": 2023, "market_value": 400000,
      "levies": [{"body": "City", "mills": 20, "paid": 8000}]},
    {"year": 2024, "market_value": 450000,
      "levies": [{"body": "City", "mills": 20, "paid": 8240}]},
    {"year": 2025, "market_value": 480000, "sale": "resetting",
      "levies": [{"body": "City", "mills": 20, "paid": 9600}]}
  ]
}
