{
  "years": [
    {
      "year": 2023,
      "market_value": 450000,
      "taxable_value": {
        "original": 500000,
        "corrected": 440000
      },
      "is_refundable": true,
      "bills": [
        {
          "body": "City",
          "original_tax": 5000.00,
          "corrected_tax": 4400.00,
          "paid": 5000.00,
          "saving": {
            "refund": 600.00,
            "unpaid": 0.00,
            "too_old": 0.00
          }
        }
      ],
      "total": {
        "refund": 600.00,
        "unpaid": 0.00,
        "too_old": 0.00
      }
    },
    {
      "year": 2024,
      "market_value": 540000,
      "taxable_value": {
        "original": 515000,
        "corrected": 453200
      },
      "is_refundable": true,
      "bills": [
        {
          "body": "City",
          "original_tax": 5150.00,
          "corrected_tax": 4532.00,
          "paid": 5150.00,
          "saving": {
            "refund": 618.00,
            "unpaid": 0.00,
            "too_old": 0.00
          }
        }
      ],
      "total": {
        "refund": 618.00,
        "unpaid": 0.00,
        "too_old": 0.00
      }
    }
  ],
  "bodies": {
    "City": {
      "refund": 1218.00,
      "unpaid": 0.00,
      "too_old": 0.00
    }
  },
  "decisions": [
    {
      "year": 2023,
      "saving": {
        "refund": 1218.00,
        "unpaid": 0.00,
        "too_old": 0.00
      },
      "benefit": {
        "status": "continues",
        "year": 2024,
        "gap": 61800
      }
    }
  ],
  "total": {
    "refund": 1218.00,
    "unpaid": 0.00,
    "too_old": 0.00
  },
  "benefit": {
    "status": "continues",
    "year": 2024,
    "gap": 61800
  },
  "to_check": []
}
