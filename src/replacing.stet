// Judges whether saving a price list over a file would lose anything of the developer's.
import csv
import ./columns { loose_name, required_headings, saved_headings }
import ./input { Invalid }

// Whether the text is CSV with the headings that make it a price list, in any order.
pub spec fn has_four_headings(text: Str) -> Bool {
  csv.rows(text, ',') returns rows
    and rows.first() is some(headings)
    and every name in ["country", "plan", "currency", "price"] {
      any heading in headings { heading.trim() == name }
    }
}

// Whether the text is CSV with nothing but spaces outside the price list's five columns.
pub spec fn has_no_own_text(text: Str) -> Bool {
  csv.rows(text, ',') returns rows and every row in rows {
    every at, cell in row { cell.is_blank() or is_one_of_the_five(rows[0], at) }
  }
}

spec fn is_one_of_the_five(headings: [Text], at: Int) -> Bool {
  heading = headings.get(at) else return false
  heading.trim() is "country" | "plan" | "currency" | "price" | "claims"
    and every earlier in 0..at { headings[earlier].trim() != heading.trim() }
}

pub type Loss = whole_file | column(Text)

// Returns what she'd lose if a list were saved over this text. Its rows may be of any setup.
pub fn loss_if_replaced(text: Str) -> Loss? {
  claim if succeeds and result is none { has_four_headings(text) and has_no_own_text(text) }

  if not starts_as_list(text) { return :whole_file }
  :column(try first_own_column(text))
}

// Only the first row is parsed, since a mistyped name may be that of a huge file.
fn starts_as_list(text: Str) -> Bool {
  claim if csv.rows(text, ',') returns _ { result == has_four_headings(text) }

  var table = csv.reader(text, ',')
  has_row = table.next() catch _ { return false }
  has_row and required_headings.all(name => table.row.any(heading => loose_name(heading) == name))
}

// Names the first column whose text a saved list would lack, by its heading or else its number.
fn first_own_column(text: Str) -> Text? {
  claim if succeeds { (result is none) == has_no_own_text(text) }

  rows = csv.rows(text, ',') catch e { fail Invalid { message: "{e}" } }
  widest = try rows.max_by(row => row.size)
  for at in 0..widest.size {
    if is_saved(rows[0], at) { continue }
    if rows[0].get(at) is some(heading) and not heading.is_blank() {
      return "\"{loose_name(heading)}\""
    }

    if rows.any(row => row.get(at) is some(cell) and not cell.is_blank()) { return "{at + 1}" }
  }

  none
}

// Of two headings that differ only by spaces, the second is her own.
fn is_saved(headings: [Text], at: Size) -> Bool {
  claim result == is_one_of_the_five(headings, at)

  heading = headings.get(at) else return false
  name = loose_name(heading)
  saved_headings.has(name) and headings[..at].all(earlier => loose_name(earlier) != name)
}
