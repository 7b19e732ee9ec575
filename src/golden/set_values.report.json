{
  "years": [
    {
      "year": 2023,
      "market_value": 150000,
      "taxable_value": {
        "original": 200000,
        "corrected": 150000
      },
      "is_refundable": true,
      "bills": [],
      "total": {
        "refund": 0.00,
        "unpaid": 0.00,
        "too_old": 0.00
      }
    },
    {
      "year": 2024,
      "market_value": 220000,
      "taxable_value": {
        "original": 210000,
        "corrected": 157500
      },
      "is_refundable": true,
      "bills": [
        {
          "body": "County",
          "original_tax": 2100.00,
          "corrected_tax": 1575.00,
          "paid": 2000.00,
          "saving": {
            "refund": 425.00,
            "unpaid": 100.00,
            "too_old": 0.00
          }
        }
      ],
      "total": {
        "refund": 425.00,
        "unpaid": 100.00,
        "too_old": 0.00
      }
    },
    {
      "year": 2025,
      "market_value": 230000,
      "taxable_value": {
        "original": 220500,
        "corrected": 160000
      },
      "is_refundable": true,
      "bills": [
        {
          "body": "County",
          "original_tax": 2205.00,
          "corrected_tax": 1600.00,
          "paid": 2205.00,
          "saving": {
            "refund": 605.00,
            "unpaid": 0.00,
            "too_old": 0.00
          }
        }
      ],
      "total": {
        "refund": 605.00,
        "unpaid": 0.00,
        "too_old": 0.00
      }
    }
  ],
  "bodies": {
    "County": {
      "refund": 1030.00,
      "unpaid": 100.00,
      "too_old": 0.00
    }
  },
  "decisions": [
    {
      "year": 2023,
      "saving": {
        "refund": 976.25,
        "unpaid": 100.00,
        "too_old": 0.00
      },
      "benefit": {
        "status": "continues",
        "year": 2025,
        "gap": 55125
      }
    },
    {
      "year": 2024,
      "saving": {
        "refund": 0.00,
        "unpaid": 0.00,
        "too_old": 0.00
      },
      "benefit": {
        "status": "never_began"
      }
    },
    {
      "year": 2025,
      "saving": {
        "refund": 53.75,
        "unpaid": 0.00,
        "too_old": 0.00
      },
      "benefit": {
        "status": "continues",
        "year": 2025,
        "gap": 5375
      }
    }
  ],
  "total": {
    "refund": 1030.00,
    "unpaid": 100.00,
    "too_old": 0.00
  },
  "benefit": {
    "status": "continues",
    "year": 2025,
    "gap": 60500
  },
  "to_check": [
    {
      "kind": "no_levies",
      "year": 2023
    },
    {
      "kind": "set_value_not_used",
      "year": 2024,
      "set_value": 205000
    },
    {
      "kind": "payment_differs",
      "year": 2024,
      "body": "County"
    }
  ]
}
