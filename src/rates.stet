// Reads exchange rates, which have a file of their own because they change every day.
import csv
import ./input { Invalid }
import ./money { Currency }
import ./proceeds { Rate }

data Row { currency: Text, rate: Rate }
Row is csv.Csv

// Returns the rates by currency code. They always include the home currency's.
pub fn read(text: Str, home: Currency) -> Map<Text, Rate> {
  rows = csv.decode<Row>(text, ',', csv.RecordOptions { trim_cells: true }) catch e {
    fail Invalid { message: "{e}" }
  }

  var rates = Map<Text, Rate>()
  for row in rows {
    if rates.has(row.currency) { fail Invalid { message: "{row.currency} has two rates" } }
    rates[row.currency] = row.rate
  }

  // Any other rate means that the table is based on some other currency.
  if rates.get_or_insert(home.code, 1) != 1 {
    fail Invalid { message: "{home.code} is the home currency, so its rate must be 1" }
  }

  rates
}
