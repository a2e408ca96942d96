{
  "home_currency": "USD",
  "store_fee_percent": 15,
  "tolerance": {"below_percent": 8, "above_percent": 12},
  "plans": [
    {"name": "monthly", "keep": 4.25, "floor": 1.5},
    {"name": "yearly", "keep": 34, "floor": 17, "savings": [{"percent": 30, "times": 12, "versus": "monthly"}]},
    {"name": "family", "keep": 7.65, "floor": 3, "savings": [{"percent": 50, "times": 4, "versus": "monthly"}]}
  ],
  "regions": [
    {"name": "emerging", "level_percent": 40, "tolerance": {"below_percent": 15, "above_percent": 20}},
    {"name": "premium", "level_percent": 120}
  ],
  "endings": {
    "BRL": [".90"],
    "CHF": [".00", ".50"],
    "INR": ["49", "99"],
    "JPY": ["00", "80"],
    "USD": [".49", ".99"]
  },
  "countries": [
    {"name": "United States", "currency": "USD", "tax_percent": 7.5, "tax_in_price": false, "fixed": {"monthly": "5.99"}},
    {"name": "Japan", "currency": "JPY", "tax_percent": 10},
    {"name": "Switzerland", "currency": "CHF", "tax_percent": 8.1, "region": "premium"},
    {"name": "Brazil", "currency": "BRL", "tax_percent": 0, "region": "emerging"},
    {"name": "India", "currency": "INR", "tax_percent": 18, "region": "emerging", "fixed": {"family": "499"}}
  ]
}
