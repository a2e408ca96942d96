#!/bin/sh
# Prices as many countries as the world has, with fifteen-digit prices and trillions of candidates.
set -e

{
  echo '{"home_currency": "USD", "store_fee_percent": 0, "endings": {"VND": ["0"]},
    "tolerance": {"below_percent": 99, "above_percent": 1000},
    "plans": [{"name": "monthly", "keep": 100000},
      {"name": "yearly", "keep": 900000, "savings": [{"percent": 25, "times": 12, "versus": "monthly"}]}],
    "countries": ['
  seq 250 | sed 's/.*/{"name": "Land &", "currency": "VND", "tax_percent": 0}/; $!s/$/,/'
  echo ']}'
} > setup.json
printf 'currency,rate\nVND,900000000\n' > rates.csv

"$PROGRAM" setup.json rates.csv --out prices.csv > report
test "$(grep -c ',monthly,VND,90000000000000,$' prices.csv)" = 250
test "$(grep -c ',yearly,VND,810000000000000,Save 25% ' prices.csv)" = 250

# The same countries, with doubled targets, a fixed price and a floor.
sed 's/"countries"/"regions": [{"name": "rich", "level_percent": 200}], &/
  s/"keep": 900000/&, "floor": 900000/
  s/"tax_percent": 0/&, "region": "rich", "fixed": {"monthly": "100000000000000"}/' setup.json > markets.json
"$PROGRAM" markets.json rates.csv --out markets.csv > report
test "$(grep -c ',monthly,VND,100000000000000,$' markets.csv)" = 250
test "$(grep -c ',yearly,VND,900000000000000,Save 25% ' markets.csv)" = 250

# A step moves no price, and takes no claim under the advertised 25%.
sed 's/"countries"/"claim_step_percent": 15, &/' markets.json > round.json
"$PROGRAM" round.json rates.csv --out round.csv > report
cmp markets.csv round.csv

# If less is advertised, it rounds the claims down, though 30% is nearer.
sed 's/"countries"/"claim_step_percent": 15, &/; s/"percent": 25/"percent": 10/' setup.json > modest.json
"$PROGRAM" modest.json rates.csv --out modest.csv > report
sed 's/Save 25%/Save 15%/' prices.csv | cmp - modest.csv
