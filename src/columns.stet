// In the rates and the current list, columns may share a heading so long as it isn't read.
import csv
import system
import ./input { Invalid, padding }

// Returns the options for decoding this text as Rows. It refuses a repeat of one of their headings,
// since either column might be meant.
pub fn options_for<Row: csv.Csv>(text: Str) -> csv.Options {
  var table = csv.reader(text, ',')
  _ = table.next() catch e { fail Invalid { message: "{e}" } }
  for name in csv.column_names<Row>() {
    if table.row.count(heading => heading.trim_chars(padding) == name) > 1 {
      fail Invalid { message: "two columns are headed \"{name}\"" }
    }
  }

  // A long note mustn't run into the default limit on a row.
  csv.Options {
    header_rules: csv.HeaderRules { duplicate_names: :first },
    max_row_bytes: system.no_limit,
  }
}
