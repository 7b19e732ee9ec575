{
  "years": [
    {
      "year": 2020,
      "market_value": 280000,
      "taxable_value": {
        "original": 300000,
        "corrected": 280000
      },
      "is_refundable": false,
      "bills": [
        {
          "body": "City",
          "original_tax": 3000.00,
          "corrected_tax": 2800.00,
          "paid": 3000.00,
          "saving": {
            "refund": 0.00,
            "unpaid": 0.00,
            "too_old": 200.00
          }
        }
      ],
      "total": {
        "refund": 0.00,
        "unpaid": 0.00,
        "too_old": 200.00
      }
    },
    {
      "year": 2021,
      "market_value": 270000,
      "taxable_value": {
        "original": 270000,
        "corrected": 270000
      },
      "is_refundable": false,
      "bills": [
        {
          "body": "City",
          "original_tax": 2700.00,
          "corrected_tax": 2700.00,
          "paid": 2700.00,
          "saving": {
            "refund": 0.00,
            "unpaid": 0.00,
            "too_old": 0.00
          }
        }
      ],
      "total": {
        "refund": 0.00,
        "unpaid": 0.00,
        "too_old": 0.00
      }
    }
  ],
  "bodies": {
    "City": {
      "refund": 0.00,
      "unpaid": 0.00,
      "too_old": 200.00
    }
  },
  "decisions": [
    {
      "year": 2020,
      "saving": {
        "refund": 0.00,
        "unpaid": 0.00,
        "too_old": 200.00
      },
      "benefit": {
        "status": "ends",
        "year": 2021,
        "cause": "market_value"
      }
    }
  ],
  "total": {
    "refund": 0.00,
    "unpaid": 0.00,
    "too_old": 200.00
  },
  "benefit": {
    "status": "ends",
    "year": 2021,
    "cause": "market_value"
  },
  "to_check": [
    {
      "kind": "year_not_given",
      "year": 2023
    },
    {
      "kind": "year_not_given",
      "year": 2024
    },
    {
      "kind": "year_not_given",
      "year": 2025
    }
  ]
}
