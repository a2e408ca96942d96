// Values that several modules' tests share.
import csv
import ./countries { Country }
import ./endings { Ending }
import ./money { Currency, Price }
import ./plans { Keep, Plan, Plans }
import ./policy { Policy, Tolerance }
import ./proceeds { Rate, Terms }
import ./savings { Saving }

pub fn currency(code: Str) -> Currency { Currency.of(code) else panic("not a currency code") }

pub fn endings_in(code: Str, texts: [Str]) -> List<Ending> {
  texts.map(text => Ending.read(text, currency(code)) else panic("not an ending"))
}

pub fn three_plans(monthly: Keep, yearly: Keep, family: Keep) -> Plans {
  [
    Plan { name: "monthly", keep: monthly },
    Plan { name: "yearly", keep: yearly, savings: [Saving { percent: 30, times: 12, versus: 0 }] },
    Plan { name: "family", keep: family, savings: [Saving { percent: 50, times: 4, versus: 0 }] },
  ]
}

// With no tax or fee, what's kept is just the price at this rate.
pub fn duty_free(rate: Rate, texts: [Str] = [".49", ".99"]) -> Country {
  terms = Terms { tax: 0, fee: 0, rate }
  Country { name: "Freeport", currency: currency("EUR"), endings: endings_in("EUR", texts), terms }
}

pub fn fixing(prices: [(Text, Price)]) -> Country {
  Country { ..duty_free(1), fixed: Map.of_pairs(prices) }
}

pub fn within_ten_percent(take plans: Plans) -> Policy {
  Policy { home: currency("USD"), plans, tolerance: Tolerance { below: 10, above: 10 } }
}

// There are few of these, so that they often repeat.
pub table OwnHeading | text: Str {
  missing            | ""
  note               | "note"
  padded_note        | " note"
  two_lines          | "a, \"b\"\r\nc"
  claims             | "claims"
  capital_price      | "Price"
  capital_rate       | "Rate"
}

pub data OwnColumn { position: Size, heading: OwnHeading, cell: Text }

pub fn with_own_columns(take rows: List<List<Text>>, columns: [OwnColumn]) -> Text {
  var table = csv.Writer.for_programs(',')
  for at, edit row in rows {
    for column in columns {
      row.insert(
        column.position % (row.size + 1),
        if at == 0 { column.heading.text } else { column.cell },
      )
    }

    table.write_row(row)
  }

  table.take_text()
}
