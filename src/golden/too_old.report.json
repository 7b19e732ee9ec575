{
  "years": [
    {
      "year": 2022,
      "market_value": 340000,
      "taxable_value": {
        "original": 400000,
        "corrected": 340000
      },
      "is_refundable": false,
      "bills": [],
      "total": {
        "refund": 0.00,
        "unpaid": 0.00,
        "too_old": 0.00
      }
    },
    {
      "year": 2023,
      "market_value": 300000,
      "taxable_value": {
        "original": 412000,
        "corrected": 300000
      },
      "is_refundable": false,
      "bills": [
        {
          "body": "County",
          "original_tax": 4120.00,
          "corrected_tax": 3000.00,
          "paid": 4120.00,
          "saving": {
            "refund": 0.00,
            "unpaid": 0.00,
            "too_old": 1120.00
          }
        }
      ],
      "total": {
        "refund": 0.00,
        "unpaid": 0.00,
        "too_old": 1120.00
      }
    },
    {
      "year": 2024,
      "market_value": 520000,
      "taxable_value": {
        "original": 464360,
        "corrected": 349000
      },
      "is_refundable": true,
      "bills": [
        {
          "body": "County",
          "original_tax": 4643.60,
          "corrected_tax": 3490.00,
          "paid": 4643.60,
          "saving": {
            "refund": 1153.60,
            "unpaid": 0.00,
            "too_old": 0.00
          }
        }
      ],
      "total": {
        "refund": 1153.60,
        "unpaid": 0.00,
        "too_old": 0.00
      }
    }
  ],
  "bodies": {
    "County": {
      "refund": 1153.60,
      "unpaid": 0.00,
      "too_old": 1120.00
    }
  },
  "decisions": [
    {
      "year": 2022,
      "saving": {
        "refund": 636.54,
        "unpaid": 0.00,
        "too_old": 618.00
      },
      "benefit": {
        "status": "continues",
        "year": 2024,
        "gap": 63654
      }
    },
    {
      "year": 2023,
      "saving": {
        "refund": 517.06,
        "unpaid": 0.00,
        "too_old": 502.00
      },
      "benefit": {
        "status": "continues",
        "year": 2024,
        "gap": 51706
      }
    }
  ],
  "total": {
    "refund": 1153.60,
    "unpaid": 0.00,
    "too_old": 1120.00
  },
  "benefit": {
    "status": "continues",
    "year": 2024,
    "gap": 115360
  },
  "to_check": [
    {
      "kind": "year_not_given",
      "year": 2025
    }
  ]
}
