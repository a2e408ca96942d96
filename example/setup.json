{
  "home_currency": "USD",
  "store_fee_percent": 15,
  "tolerance": {"below_percent": 8, "above_percent": 12},
  "plans": [
    {"name": "monthly", "keep": 4.25},
    {"name": "yearly", "keep": 34, "savings": [{"percent": 30, "times": 12, "versus": "monthly"}]},
    {"name": "family", "keep": 7.65, "savings": [{"percent": 50, "times": 4, "versus": "monthly"}]}
  ],
  "endings": {
    "AED": [".99"],
    "AUD": [".49", ".99"],
    "BRL": [".90"],
    "CAD": [".49", ".99"],
    "CHF": [".00", ".50"],
    "CLP": ["490", "990"],
    "COP": ["900"],
    "CZK": ["9"],
    "DKK": ["5", "9"],
    "EUR": [".49", ".99"],
    "GBP": [".49", ".99"],
    "HUF": ["90"],
    "IDR": ["5000", "9000"],
    "ILS": [".90"],
    "INR": ["49", "99"],
    "JPY": ["00", "80"],
    "KRW": ["500", "900"],
    "KWD": [".000", ".250", ".500", ".750"],
    "MXN": ["5", "9"],
    "NGN": ["500", "900"],
    "NOK": ["5", "9"],
    "NZD": [".49", ".99"],
    "PLN": [".99"],
    "SEK": ["5", "9"],
    "SGD": [".48", ".98"],
    "THB": ["9"],
    "TRY": ["9.99"],
    "USD": [".49", ".99"],
    "VND": ["9000"],
    "ZAR": ["4.99", "9.99"]
  },
  "countries": [
    {"name": "United States", "currency": "USD", "tax_percent": 7.5, "tax_in_price": false},
    {"name": "Canada", "currency": "CAD", "tax_percent": 13, "tax_in_price": false},
    {"name": "Mexico", "currency": "MXN", "tax_percent": 16},
    {"name": "Brazil", "currency": "BRL", "tax_percent": 0},
    {"name": "Chile", "currency": "CLP", "tax_percent": 19},
    {"name": "Colombia", "currency": "COP", "tax_percent": 19},
    {"name": "United Kingdom", "currency": "GBP", "tax_percent": 20},
    {"name": "Germany", "currency": "EUR", "tax_percent": 19},
    {"name": "Finland", "currency": "EUR", "tax_percent": 25.5},
    {"name": "Switzerland", "currency": "CHF", "tax_percent": 8.1},
    {"name": "Sweden", "currency": "SEK", "tax_percent": 25},
    {"name": "Norway", "currency": "NOK", "tax_percent": 25},
    {"name": "Denmark", "currency": "DKK", "tax_percent": 25},
    {"name": "Poland", "currency": "PLN", "tax_percent": 23},
    {"name": "Czechia", "currency": "CZK", "tax_percent": 21},
    {"name": "Hungary", "currency": "HUF", "tax_percent": 27},
    {"name": "Türkiye", "currency": "TRY", "tax_percent": 20},
    {"name": "Israel", "currency": "ILS", "tax_percent": 18},
    {"name": "United Arab Emirates", "currency": "AED", "tax_percent": 5},
    {"name": "Kuwait", "currency": "KWD", "tax_percent": 0},
    {"name": "South Africa", "currency": "ZAR", "tax_percent": 15},
    {"name": "Nigeria", "currency": "NGN", "tax_percent": 7.5},
    {"name": "India", "currency": "INR", "tax_percent": 18},
    {"name": "Indonesia", "currency": "IDR", "tax_percent": 11},
    {"name": "Vietnam", "currency": "VND", "tax_percent": 10},
    {"name": "Thailand", "currency": "THB", "tax_percent": 7},
    {"name": "Singapore", "currency": "SGD", "tax_percent": 9},
    {"name": "Japan", "currency": "JPY", "tax_percent": 10},
    {"name": "South Korea", "currency": "KRW", "tax_percent": 10, "store_fee_percent": 11},
    {"name": "Australia", "currency": "AUD", "tax_percent": 10},
    {"name": "New Zealand", "currency": "NZD", "tax_percent": 15}
  ]
}
