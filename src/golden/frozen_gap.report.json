{
  "years": [
    {
      "year": 2024,
      "market_value": 280000,
      "taxable_value": {
        "original": 200000,
        "corrected": 200000
      },
      "is_refundable": true,
      "bills": [
        {
          "body": "City",
          "original_tax": 4000.00,
          "corrected_tax": 4000.00,
          "paid": 4000.00,
          "saving": {
            "refund": 0.00,
            "unpaid": 0.00,
            "too_old": 0.00
          }
        }
      ],
      "total": {
        "refund": 0.00,
        "unpaid": 0.00,
        "too_old": 0.00
      }
    },
    {
      "year": 2025,
      "market_value": 320000,
      "taxable_value": {
        "original": 206000,
        "corrected": 200000
      },
      "is_refundable": true,
      "bills": [
        {
          "body": "City",
          "original_tax": 4120.00,
          "corrected_tax": 4000.00,
          "paid": 4120.00,
          "saving": {
            "refund": 120.00,
            "unpaid": 0.00,
            "too_old": 0.00
          }
        }
      ],
      "total": {
        "refund": 120.00,
        "unpaid": 0.00,
        "too_old": 0.00
      }
    }
  ],
  "bodies": {
    "City": {
      "refund": 120.00,
      "unpaid": 0.00,
      "too_old": 0.00
    }
  },
  "decisions": [
    {
      "year": 2024,
      "saving": {
        "refund": 120.00,
        "unpaid": 0.00,
        "too_old": 0.00
      },
      "benefit": {
        "status": "continues",
        "year": 2025,
        "gap": 6000
      }
    }
  ],
  "total": {
    "refund": 120.00,
    "unpaid": 0.00,
    "too_old": 0.00
  },
  "benefit": {
    "status": "continues",
    "year": 2025,
    "gap": 6000
  },
  "to_check": []
}
