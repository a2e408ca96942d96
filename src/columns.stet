// How columns are found by their headings, in the rates and in a price list.
import csv
import system
import ./input { Invalid, padding }

// The headings that make a file a price list.
pub const required_headings: List<Text> = ["country", "plan", "currency", "price"]

pub const saved_headings: List<Text> = required_headings + ["claims"]

// A heading's name in a file that's read. It has to be trimmed just as csv's `trim_cells` does it,
// or a column that's never read could be refused as a repeat.
fn strict_name(heading: Str) -> Str { heading.trim_chars(padding) }

// A heading's name in a file that --out would replace. This also trims line breaks and form feeds,
// so a draft can be replaced that couldn't be read as the current list. Neither name loses a
// no-break space, so "price\u{a0}" is always a column of her own. scenes/headings.tests has both.
pub fn loose_name(heading: Str) -> Str { heading.trim() }

// Returns the options for decoding this text as Rows. Columns may share a heading, unless it's one
// of the Row's, since either column might then be meant.
pub fn options_for<Row: csv.Csv>(text: Str) -> csv.Options {
  var table = csv.reader(text, ',')
  _ = table.next() catch e { fail Invalid { message: "{e}" } }
  for name in csv.column_names<Row>() {
    if table.row.count(heading => strict_name(heading) == name) > 1 {
      fail Invalid { message: "two columns are headed \"{name}\"" }
    }
  }

  // A long note mustn't run into the default limit on a row.
  csv.Options {
    header_rules: csv.HeaderRules { duplicate_names: :first },
    max_row_bytes: system.no_limit,
  }
}
