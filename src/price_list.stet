// The price list, which is a CSV file with a row for each plan in each country.
import csv
import ./countries { Country }
import ./decision { Rung }
import ./input { Invalid }
import ./ladder { Plan }
import ./money { Price }
import ./policy { Policy }

data Row { country: Text, plan: Text, currency: Text, price: Text }
Row is csv.Csv

// The prices that are on sale now, by the names of their country and plan.
pub type Current { prices: Map<(Text, Text), Price> }

pub fn Current.empty() -> Current { Current { prices: Map() } }

// A row that matches nothing is refused. If it were skipped, a misspelling would reprice a country.
pub fn Current.read(text: Str, plans: [Plan], countries: [Country]) -> Current {
  options = csv.RecordOptions { trim_cells: true, unescape_formulas: true }
  rows = csv.decode<Row>(text, ',', options) catch e { fail Invalid { message: "{e}" } }
  currencies = Map.of(countries, country => (country.name, country.currency))
  var prices = Map<(Text, Text), Price>()
  for row in rows {
    currency = currencies.get(row.country) else fail row.invalid("the setup has no such country")
    if not plans.any(plan => plan.name == row.plan) {
      fail row.invalid("the setup has no such plan")
    }

    if row.currency != currency.code {
      fail row.invalid("the price is in {row.currency}, but the country uses {currency.code}")
    }

    price = currency.read(row.price) else fail row.invalid(
      "\"{row.price}\" isn't a price in {currency.code}, which has {currency.decimals} decimals"
    )
    if prices.has((row.country, row.plan)) { fail row.invalid("it has two prices") }
    prices[(row.country, row.plan)] = price
  }

  Current { prices }
}

fn Row.invalid(self, problem: Str) -> Invalid {
  Invalid { message: "{@plan} in {@country}: {problem}" }
}

// Returns each plan's current price in a country, if it has one.
pub fn Current.prices_in(self, country: Country, plans: [Plan]) -> List<Price?> {
  plans.map(plan => @prices.get((country.name, plan.name)))
}

// Builds a price list that can be the next run's current one.
pub type Writer { rows: csv.Writer }

pub fn Writer.new() -> Writer {
  var rows = csv.Writer.for_people(',', line_ending: :lf)
  rows.write_row(["country", "plan", "currency", "price", "claims"])
  Writer { rows }
}

pub fn Writer.add(edit self, policy: Policy, country: Country, rungs: [Rung]) {
  for at, rung in rungs {
    price = country.currency.write(rung.quote.price)
    claims = rung.claims.map(shown => shown.wording(policy)).join("; ")
    @rows.write_row([country.name, policy.plans[at].name, country.currency.code, price, claims])
  }
}

pub fn Writer.finish(take self) -> Text { @rows.take_text() }
