{
  "rules": {"cap_percent": 3, "refund_years": 3},
  "appeal": {
    "year": 2024,
    "claim_year": 2024,
    "original_taxable_value": 250001,
    "corrected_market_value": 200000
  },
  "years": [
    {"year": 2024, "market_value": 260000,
      "levies": [{"body": "County", "mills": 5.005, "exemption_percent": 20, "exemption": 25000, "paid": 875.88},
        {"body": "School", "mills": 10, "exemption": 225000, "paid": 250.01}]}
  ]
}
