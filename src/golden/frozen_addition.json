{
  "rules": {"cap_percent": 3, "refund_years": 3},
  "appeal": {
    "year": 2022,
    "claim_year": 2025,
    "original_taxable_value": 300000,
    "corrected_market_value": 250000,
    "freeze_years": 2
  },
  "years": [
    {"year": 2022, "market_value": 300000,
      "levies": [{"body": "City", "mills": 20, "paid": 6000}]},
    {"year": 2023, "market_value": 380000, "additions": 40000,
      "levies": [{"body": "City", "mills": 20, "paid": 6980}]},
    {"year": 2024, "market_value": 400000, "sale": "exempt",
      "levies": [{"body": "City", "mills": 20, "paid": 7189.4}]},
    {"year": 2025, "market_value": 420000,
      "levies": [{"body": "City", "mills": 20, "paid": 7405.08}]},
    {"year": 2026, "market_value": 440000, "sale": "resetting",
      "levies": [{"body": "City", "mills": 20, "paid": 8800}]}
  ]
}
