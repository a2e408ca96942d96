import ./fixtures { OwnColumn, duty_free, three_plans, with_own_columns }

// Reads rows that have a column of notes before the usual four.
fn prices_from(rows: [List<Text>]) -> List<Price?> {
  var table = csv.Writer.for_programs(',')
  table.write_row(["note", "country", "plan", "currency", "price"])
  for row in rows { table.write_row(row) }
  read_prices(table.take_text())
}

fn read_prices(text: Str) -> List<Price?> {
  (plans, country) = (three_plans(5, 40, 9), duty_free(1))
  Current.read(text, plans, [country]).prices_in(country, plans)
}

test "columns of her own change no price" (extras: List<OwnColumn>) {
  rows: List<List<Text>> = [
    ["country", "plan", "currency", "price"],
    ["Freeport", "monthly", "EUR", "4.99"],
    ["Freeport", "family", "EUR", "8.99"],
  ]
  expect read_prices(with_own_columns(rows, extras)) == [499, none, 899]
}

data Spacer { position: Size, note: Text, spaces: [Bool; 4] }

test "rows with nothing but spaces or a note change no price" (spacers: List<Spacer>) {
  var rows: List<List<Text>> = [
    ["", "Freeport", "monthly", "EUR", "4.99"],
    ["", "Freeport", "family", "EUR", "8.99"],
  ]
  for spacer in spacers {
    cells: List<Text> = spacer.spaces.map(has_space => if has_space { " " } else { "" })
    rows.insert(spacer.position % (rows.size + 1), [spacer.note] + cells)
  }

  expect prices_from(rows) == [499, none, 899]
}

test "a row that's only partly filled in is refused" {
  row: List<Text> = [
    "",
    each("", "Freeport"),
    each("", "monthly"),
    each("", "EUR"),
    each("", "4.99"),
  ]
  if row.count(cell => not cell.is_empty()) is 1..=3 {
    expect prices_from([row]) fails Invalid { .. }
  }
}
