// Reads the price list that's on sale now.
import csv
import ./columns
import ./countries { Country, have_own_names }
import ./input { Invalid }
import ./money { Price }
import ./plans { Plan }

data Row { country: Text, plan: Text, currency: Text, price: Text }
Row is csv.Csv

// What's read from a spreadsheet's empty row, or one that only has notes in other columns.
const blank = Row { country: "", plan: "", currency: "", price: "" }

// The prices that are on sale now, by the names of their country and plan.
pub type Current { prices: Map<(Text, Text), Price> }

pub spec fn Current.price_of(self, country: Text, plan: Text) -> Price? {
  @prices.get((country, plan))
}

pub spec fn Current.is_empty(self) -> Bool {
  every country: Text {
    every plan: Text { @price_of(country, plan) is none }
  }
}

// Whether these are all of the rows' prices and no others, each for its own country and plan.
spec fn Current.has_just(self, rows: [Row], countries: [Country]) -> Bool {
  (every row in rows {
    row == blank
      or (@price_of(row.country, row.plan) is some(price) and row.gives(price, countries))
  })
    and every country: Text {
      every plan: Text {
        @price_of(country, plan) is none
          or any row in rows { row != blank and row.country == country and row.plan == plan }
      }
    }
}

pub spec fn Current.is_from(self, text: Str, countries: [Country]) -> Bool {
  read_rows(text) returns rows and @has_just(rows, countries)
}

pub fn Current.empty() -> Current {
  claim result.is_empty()

  Current { prices: Map() }
}

pub fn Current.read(text: Str, plans: [Plan], countries: [Country]) -> Current {
  proved require have_own_names(countries)

  claim if succeeds { result.is_from(text, countries) }

  rows = read_rows(text)
  var current = Current.empty()
  for at, row in rows {
    invariant current.has_just(rows[..at], countries)

    if row == blank { continue }
    price = row.read_price(plans, countries)
    if current.prices.has((row.country, row.plan)) { fail row.invalid("it has two prices") }
    current.prices[(row.country, row.plan)] = price
  }

  current
}

fn read_rows(text: Str) -> List<Row> {
  options = columns.options_for<Row>(text)
  records = csv.RecordOptions { trim_cells: true, unescape_formulas: true }
  csv.decode_with<Row>(text, options, records: records) catch e { fail Invalid { message: "{e}" } }
}

// Whether a row has this price, in its country's own currency.
spec fn Row.gives(self, price: Price, countries: [Country]) -> Bool {
  every country in countries {
    if country.name == @country {
      country.currency.code == @currency and country.currency.spells(@price, price)
    }
  }
}

// A row that matches nothing is refused. If it were skipped, a misspelling would reprice a country.
fn Row.read_price(self, plans: [Plan], countries: [Country]) -> Price {
  proved require have_own_names(countries)

  claim if succeeds { @gives(result, countries) }
  claim if succeeds {
    countries.any(country => country.name == @country) and plans.any(plan => plan.name == @plan)
  }

  Country { currency, .. } = countries.first_where(country => country.name == @country)
    else fail @invalid("the setup has no such country")
  if not plans.any(plan => plan.name == @plan) { fail @invalid("the setup has no such plan") }
  if @currency != currency.code {
    fail @invalid("the price is in {@currency}, but the country uses {currency.code}")
  }

  input.read_price(@price, currency) catch e { fail @invalid(e.message) }
}

fn Row.invalid(self, problem: Str) -> Invalid {
  Invalid { message: "{@plan} in {@country}: {problem}" }
}

pub spec fn Current.prices_of(self, country: Country, plans: [Plan]) -> [Price?] {
  plans.map(plan => @price_of(country.name, plan.name))
}

// Returns each plan's current price in a country, if it has one.
pub fn Current.prices_in(self, country: Country, plans: [Plan]) -> List<Price?> {
  claim result == @prices_of(country, plans)

  plans.map(plan => @prices.get((country.name, plan.name)))
}
