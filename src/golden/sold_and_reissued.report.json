{
  "years": [
    {
      "year": 2021,
      "market_value": 180000,
      "taxable_value": {
        "original": 200000,
        "corrected": 180000
      },
      "is_refundable": true,
      "bills": [
        {
          "body": "SD 12",
          "original_tax": 2000.00,
          "corrected_tax": 1800.00,
          "paid": 2000.00,
          "saving": {
            "refund": 200.00,
            "unpaid": 0.00,
            "too_old": 0.00
          }
        },
        {
          "body": "SD 1-2",
          "original_tax": 1000.00,
          "corrected_tax": 900.00,
          "paid": 1000.00,
          "saving": {
            "refund": 100.00,
            "unpaid": 0.00,
            "too_old": 0.00
          }
        }
      ],
      "total": {
        "refund": 300.00,
        "unpaid": 0.00,
        "too_old": 0.00
      }
    },
    {
      "year": 2022,
      "market_value": 230000,
      "taxable_value": {
        "original": 250000,
        "corrected": 230000
      },
      "is_refundable": true,
      "bills": [
        {
          "body": "SD 12",
          "original_tax": 2500.00,
          "corrected_tax": 2300.00,
          "paid": 2300.00,
          "saving": {
            "refund": 0.00,
            "unpaid": 200.00,
            "too_old": 0.00
          }
        },
        {
          "body": "SD 1-2",
          "original_tax": 1250.00,
          "corrected_tax": 1150.00,
          "paid": 1200.00,
          "saving": {
            "refund": 50.00,
            "unpaid": 50.00,
            "too_old": 0.00
          }
        }
      ],
      "total": {
        "refund": 50.00,
        "unpaid": 250.00,
        "too_old": 0.00
      }
    },
    {
      "year": 2023,
      "market_value": 260000,
      "taxable_value": {
        "original": 260000,
        "corrected": 260000
      },
      "is_refundable": true,
      "bills": [
        {
          "body": "SD 12",
          "original_tax": 2600.00,
          "corrected_tax": 2600.00,
          "paid": 2600.00,
          "saving": {
            "refund": 0.00,
            "unpaid": 0.00,
            "too_old": 0.00
          }
        },
        {
          "body": "SD 1-2",
          "original_tax": 1300.00,
          "corrected_tax": 1300.00,
          "paid": 1300.00,
          "saving": {
            "refund": 0.00,
            "unpaid": 0.00,
            "too_old": 0.00
          }
        }
      ],
      "total": {
        "refund": 0.00,
        "unpaid": 0.00,
        "too_old": 0.00
      }
    }
  ],
  "bodies": {
    "SD 12": {
      "refund": 200.00,
      "unpaid": 200.00,
      "too_old": 0.00
    },
    "SD 1-2": {
      "refund": 150.00,
      "unpaid": 50.00,
      "too_old": 0.00
    }
  },
  "decisions": [
    {
      "year": 2021,
      "saving": {
        "refund": 300.00,
        "unpaid": 0.00,
        "too_old": 0.00
      },
      "benefit": {
        "status": "ends",
        "year": 2022,
        "cause": "sale"
      }
    },
    {
      "year": 2022,
      "saving": {
        "refund": 50.00,
        "unpaid": 250.00,
        "too_old": 0.00
      },
      "benefit": {
        "status": "ends",
        "year": 2023,
        "cause": "sale"
      }
    }
  ],
  "total": {
    "refund": 350.00,
    "unpaid": 250.00,
    "too_old": 0.00
  },
  "benefit": {
    "status": "ends",
    "year": 2023,
    "cause": "sale"
  },
  "to_check": [
    {
      "kind": "refund_spans_sale",
      "year": 2022,
      "refund_before": 300.00
    },
    {
      "kind": "paid_as_corrected",
      "year": 2022,
      "body": "SD 12"
    },
    {
      "kind": "payment_differs",
      "year": 2022,
      "body": "SD 1-2"
    }
  ]
}
