// Reads exchange rates, which have a file of their own because they change every day.
import csv
import ./columns
import ./input { Invalid }
import ./money { Currency }
import ./proceeds { Rate }

data Row { currency: Text, rate: Rate }
Row is csv.Csv

// A row whose rate hasn't been read.
data Label { currency: Text }
Label is csv.Csv

// Returns the rates of the currencies in use, by code. They always include the home currency's.
pub fn read(text: Str, home: Currency, in_use: [Str]) -> Map<Text, Rate> {
  options = columns.options_for<Row>(text)
  rows = rows_for(in_use + [home.code[..]], text, options) catch e {
    fail Invalid { message: "{e}" }
  }

  var rates = Map<Text, Rate>()
  for row in rows {
    if rates.has(row.currency) { fail Invalid { message: "{row.currency} has two rates" } }
    rates[row.currency] = row.rate
  }

  // Any other rate means that the table is based on some other currency.
  if rates.get_or_insert(home.code, 1) != 1 {
    fail Invalid { message: "{home.code} is the home currency, so its rate must be 1" }
  }

  rates
}

// Other rows' rates aren't read, since a downloaded table may have anything there, such as N/A.
fn rows_for(codes: [Str], text: Str, options: csv.Options) -> List<Row> {
  records = csv.RecordOptions { trim_cells: true }
  var table = csv.named_line_reader_with(options), rows = List<Row>()
  for line in text.split_inclusive('\n') {
    match table.add_line(line) {
      :row if codes.has(table.decode<Label>(records).currency) =>
        rows.push(table.decode<Row>(records))
      :row | :need_input => {}
      :invalid(kind) => fail csv.ParseError { line: table.error_line(), kind }
    }
  }

  if table.end() is :invalid(kind) { fail csv.ParseError { line: table.error_line(), kind } }
  rows
}
