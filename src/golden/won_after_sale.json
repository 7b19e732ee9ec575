{
  "rules": {"cap_percent": 3, "refund_years": 3},
  "appeal": {
    "year": 2021,
    "claim_year": 2026,
    "original_taxable_value": 400000,
    "corrected_market_value": 340000
  },
  "years": [
    {"year": 2021, "market_value": 400000, "levies": [
      {"body": "County", "mills": 5.1234, "exemption": 50000, "paid": 1793.19},
      {"body": "School", "mills": 7.25, "exemption": 25000, "paid": 2718.75}
    ]},
    {"year": 2022, "market_value": 455000, "inflation_percent": 7, "levies": [
      {"body": "County", "mills": 5.0734, "exemption": 50000, "paid": 1836.57},
      {"body": "School", "mills": 7.25, "exemption": 25000, "paid": 2805.75}
    ]},
    {"year": 2023, "market_value": 530000, "additions": 40000, "levies": [
      {"body": "County", "mills": 5.0234, "exemption": 50000, "paid": 2081.50},
      {"body": "School", "mills": 7.15, "exemption": 25000, "paid": 3141.42}
    ]},
    {"year": 2024, "market_value": 560000, "inflation_percent": 2.4, "levies": [
      {"body": "County", "mills": 4.9734, "exemption": 50000, "paid": 2116.20},
      {"body": "School", "mills": 7.15, "exemption": 25000, "paid": 3221.10}
    ]},
    {"year": 2025, "market_value": 575000, "levies": [
      {"body": "County", "mills": 4.9234, "exemption": 50000, "paid": 2165.16},
      {"body": "School", "mills": 7.05, "exemption": 25000, "paid": 3000.00}
    ]},
    {"year": 2026, "market_value": 590000, "sale": "resetting",
      "decision": {"corrected_market_value": 500000}, "levies": [
      {"body": "County", "mills": 4.8734, "exemption": 50000, "paid": 2631.64},
      {"body": "School", "mills": 7.05, "exemption": 25000, "paid": 3983.25}
    ]}
  ]
}
