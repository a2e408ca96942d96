// The price list, which is a CSV file with a row for each plan in each country.
import csv
import ./columns
import ./countries { Country, have_own_names }
import ./decision { Rung }
import ./input { Invalid }
import ./ladder { Plan }
import ./money { Price }
import ./policy { Policy }
import ./savings { ClaimStep }
import ./verdict { Verdict }

const saved_headings: List<Text> = ["country", "plan", "currency", "price", "claims"]

data Row { country: Text, plan: Text, currency: Text, price: Text }
Row is csv.Csv

// What's read from a spreadsheet's empty row, or one that only has notes in other columns.
const blank = Row { country: "", plan: "", currency: "", price: "" }

// The prices that are on sale now, by the names of their country and plan.
pub type Current { prices: Map<(Text, Text), Price> }

pub spec fn Current.price_of(self, country: Text, plan: Text) -> Price? {
  @prices.get((country, plan))
}

pub spec fn Current.is_empty(self) -> Bool {
  every country: Text {
    every plan: Text { @price_of(country, plan) is none }
  }
}

// Whether these are all of the rows' prices and no others, each for its own country and plan.
spec fn Current.has_just(self, rows: [Row], countries: [Country]) -> Bool {
  (every row in rows {
    row == blank
      or (@price_of(row.country, row.plan) is some(price) and row.gives(price, countries))
  })
    and every country: Text {
      every plan: Text {
        @price_of(country, plan) is none
          or any row in rows { row != blank and row.country == country and row.plan == plan }
      }
    }
}

pub spec fn Current.is_from(self, text: Str, countries: [Country]) -> Bool {
  read_rows(text) returns rows and @has_just(rows, countries)
}

pub fn Current.empty() -> Current {
  claim result.is_empty()

  Current { prices: Map() }
}

pub fn Current.read(text: Str, plans: [Plan], countries: [Country]) -> Current {
  proved require have_own_names(countries)

  claim if succeeds { result.is_from(text, countries) }

  rows = read_rows(text)
  var current = Current.empty()
  for at, row in rows {
    invariant current.has_just(rows[..at], countries)

    if row == blank { continue }
    price = row.read_price(plans, countries)
    if current.prices.has((row.country, row.plan)) { fail row.invalid("it has two prices") }
    current.prices[(row.country, row.plan)] = price
  }

  current
}

fn read_rows(text: Str) -> List<Row> {
  options = columns.options_for<Row>(text)
  records = csv.RecordOptions { trim_cells: true, unescape_formulas: true }
  csv.decode_with<Row>(text, options, records: records) catch e { fail Invalid { message: "{e}" } }
}

// Whether a row has this price, in its country's own currency.
spec fn Row.gives(self, price: Price, countries: [Country]) -> Bool {
  every country in countries {
    if country.name == @country {
      country.currency.code == @currency and country.currency.spells(@price, price)
    }
  }
}

// A row that matches nothing is refused. If it were skipped, a misspelling would reprice a country.
fn Row.read_price(self, plans: [Plan], countries: [Country]) -> Price {
  proved require have_own_names(countries)

  claim if succeeds { @gives(result, countries) }
  claim if succeeds {
    countries.any(country => country.name == @country) and plans.any(plan => plan.name == @plan)
  }

  Country { currency, .. } = countries.first_where(country => country.name == @country)
    else fail @invalid("the setup has no such country")
  if not plans.any(plan => plan.name == @plan) { fail @invalid("the setup has no such plan") }
  if @currency != currency.code {
    fail @invalid("the price is in {@currency}, but the country uses {currency.code}")
  }

  currency.read(@price) else fail @invalid(
    "\"{@price}\" isn't a price in {currency.code}, which has {currency.decimals} decimals"
  )
}

fn Row.invalid(self, problem: Str) -> Invalid {
  Invalid { message: "{@plan} in {@country}: {problem}" }
}

pub spec fn Current.prices_of(self, country: Country, plans: [Plan]) -> [Price?] {
  plans.map(plan => @price_of(country.name, plan.name))
}

// Returns each plan's current price in a country, if it has one.
pub fn Current.prices_in(self, country: Country, plans: [Plan]) -> List<Price?> {
  claim result == @prices_of(country, plans)

  plans.map(plan => @prices.get((country.name, plan.name)))
}

// Whether the text is CSV with the headings that make it a price list, in any order.
pub spec fn has_four_headings(text: Str) -> Bool {
  csv.rows(text, ',') returns rows
    and rows.first() is some(headings)
    and every name in ["country", "plan", "currency", "price"] {
      any heading in headings { heading.trim() == name }
    }
}

// Whether the text is CSV with nothing but spaces outside the price list's five columns.
pub spec fn has_no_own_text(text: Str) -> Bool {
  csv.rows(text, ',') returns rows and every row in rows {
    every at, cell in row { cell.is_blank() or is_one_of_the_five(rows[0], at) }
  }
}

spec fn is_one_of_the_five(headings: [Text], at: Int) -> Bool {
  heading = headings.get(at) else return false
  heading.trim() is "country" | "plan" | "currency" | "price" | "claims"
    and every earlier in 0..at { headings[earlier].trim() != heading.trim() }
}

pub type Loss = whole_file | column(Text)

// Returns what she'd lose if a list were saved over this text. Its rows may be of any setup.
pub fn loss_if_replaced(text: Str) -> Loss? {
  claim if succeeds and result is none { has_four_headings(text) and has_no_own_text(text) }

  if not starts_as_list(text) { return :whole_file }
  :column(try first_own_column(text))
}

// Only the first row is parsed, since a mistyped name may be that of a huge file.
fn starts_as_list(text: Str) -> Bool {
  claim if csv.rows(text, ',') returns _ { result == has_four_headings(text) }

  var table = csv.reader(text, ',')
  has_row = table.next() catch _ { return false }
  has_row and saved_headings[..4].all(name => table.row.any(heading => heading.trim() == name))
}

// Names the first column whose text a saved list would lack, by its heading or else its number.
fn first_own_column(text: Str) -> Text? {
  claim if succeeds { (result is none) == has_no_own_text(text) }

  rows = csv.rows(text, ',') catch e { fail Invalid { message: "{e}" } }
  widest = try rows.max_by(row => row.size)
  for at in 0..widest.size {
    if is_saved(rows[0], at) { continue }
    if rows[0].get(at) is some(heading) and not heading.is_blank() { return "\"{heading.trim()}\"" }

    if rows.any(row => row.get(at) is some(cell) and not cell.is_blank()) { return "{at + 1}" }
  }

  none
}

// Of two headings that differ only by spaces, the second is her own.
fn is_saved(headings: [Text], at: Size) -> Bool {
  claim result == is_one_of_the_five(headings, at)

  heading = headings.get(at) else return false
  saved_headings.has(heading.trim())
    and headings[..at].all(earlier => earlier.trim() != heading.trim())
}

// Whether the text is CSV that has a row for each plan in each country, and after its heading no
// other, with just what was decided for that plan.
pub spec fn lists(
  text: [u8],
  policy: Policy,
  step: ClaimStep,
  countries: [Country],
  verdicts: [Verdict],
) -> Bool {
  opaque

  any rows: List<List<Text>> {
    csv.is_written_table(text, rows, ',', true)
      and is_table_of(rows, policy, step, countries, verdicts)
  }
}

spec fn is_table_of(
  rows: [List<Text>],
  policy: Policy,
  step: ClaimStep,
  countries: [Country],
  verdicts: [Verdict],
) -> Bool {
  rows.size == 1 + countries.size * policy.plans.size
    and rows[0] == ["country", "plan", "currency", "price", "claims"]
    and every index, country in countries {
      verdicts.get(index) is some(:priced(rungs)) and every at, plan in policy.plans {
        rungs.get(at) is some(rung)
          and rows.get(1 + index * policy.plans.size + at) is some(row)
          and is_row_of(row, policy, step, country, plan, rung)
      }
    }
}

spec fn is_row_of(
  row: [Text],
  policy: Policy,
  step: ClaimStep,
  country: Country,
  plan: Plan,
  rung: Rung,
) -> Bool {
  opaque

  row.size == 5
    and row[..3] == [country.name, plan.name, country.currency.code]
    and row[3] == fixed_point_text(rung.quote.price, country.currency.decimals)
    and row[4] == rung.claims.map(shown => shown.words(policy, step)).join("; ")
}

// Writes a price list that can be the next run's current one, unless a country has no prices.
pub fn write(policy: Policy, step: ClaimStep, countries: [Country], verdicts: [Verdict]) -> Text? {
  proved require verdicts.size == countries.size

  claim (result is none) == verdicts.any(verdict => verdict is :unpriced(_))
  claim if result is some(text) { lists(text, policy, step, countries, verdicts) }

  var rows: List<List<Text>> = [saved_headings]
  for index, country in countries {
    invariant is_table_of(rows, policy, step, countries[..index], verdicts)

    :priced(rungs) = verdicts[index] else return none
    rows += List.filled_by(
      policy.plans.size,
      at => cells(policy, step, country, policy.plans[at], rungs[at]),
    )
  }

  to_csv(rows)
}

fn cells(policy: Policy, step: ClaimStep, country: Country, plan: Plan, rung: Rung) -> List<Text> {
  claim is_row_of(result, policy, step, country, plan, rung)

  price = country.currency.write(rung.quote.price)
  claims = rung.claims.map(shown => shown.wording(policy, step)).join("; ")
  [country.name, plan.name, country.currency.code, price, claims]
}

fn to_csv(rows: [List<Text>]) -> Text {
  proved require every row in rows { not row.is_empty() }

  claim csv.is_written_table(result, rows, ',', true)

  var writer = csv.Writer.for_people(',', line_ending: :lf)
  for at, row in rows {
    // The text so far reads back as the rows so far, and the lemma extends that by one.
    invariant csv.is_written_table(writer.pending_text(), rows[..at], ',', true)

    spec before = writer.pending_text()
    writer.write_row(row)
    proof csv.written_table_grows(writer.pending_text(), before, rows, at, writer)
  }

  writer.take_text()
}
