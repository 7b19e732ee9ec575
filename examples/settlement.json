{
  "rules": {"cap_percent": 10, "refund_years": 3},
  "appeal": {
    "year": 2021,
    "claim_year": 2026,
    "original_taxable_value": 400000,
    "corrected_market_value": 340000
  },
  "years": [
    {"year": 2021, "market_value": 400000,
      "levies": [{"body": "City", "mills": 22, "paid": 8800}]},
    {"year": 2022, "market_value": 416000,
      "decision": {"corrected_market_value": 353600},
      "levies": [{"body": "City", "mills": 22, "paid": 9152}]},
    {"year": 2023, "market_value": 432600,
      "decision": {"corrected_market_value": 367710},
      "levies": [{"body": "City", "mills": 22, "paid": 9517.2}]},
    {"year": 2024, "market_value": 450000,
      "decision": {"corrected_market_value": 382500},
      "levies": [{"body": "City", "mills": 22, "paid": 9900}]},
    {"year": 2025, "market_value": 468000,
      "decision": {"corrected_market_value": 397800},
      "levies": [{"body": "City", "mills": 22, "paid": 10296}]},
    {"year": 2026, "market_value": 486600,
      "decision": {"corrected_market_value": 413610},
      "levies": [{"body": "City", "mills": 22, "paid": 10705.2}]}
  ]
}
