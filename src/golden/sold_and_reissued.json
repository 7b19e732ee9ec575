{
  "rules": {"cap_percent": 3, "refund_years": 5},
  "appeal": {
    "year": 2021,
    "claim_year": 2026,
    "original_taxable_value": 200000,
    "corrected_market_value": 180000,
    "freeze_years": 5
  },
  "years": [
    {"year": 2021, "market_value": 200000,
      "levies": [{"body": "SD 12", "mills": 10, "paid": 2000.0},
        {"body": "SD 1-2", "mills": 5, "paid": 1000.0}]},
    {"year": 2022, "market_value": 250000, "sale": "resetting",
      "decision": {"corrected_market_value": 230000},
      "levies": [{"body": "SD 12", "mills": 10, "paid": 2300},
        {"body": "SD 1-2", "mills": 5, "paid": 1200}]},
    {"year": 2023, "market_value": 260000, "sale": "resetting",
      "levies": [{"body": "SD 12", "mills": 10, "paid": 2600.0},
        {"body": "SD 1-2", "mills": 5, "paid": 1300.0}]}
  ]
}
