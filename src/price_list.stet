// Writes the price list, which is a CSV file with a row for each plan in each country.
import csv
import ./columns { saved_headings }
import ./countries { Country }
import ./decision { Rung }
import ./outcome { Outcome }
import ./plans { Plan }

// Whether the text is CSV that has a row for each plan in each country, and after its heading no
// other, with just what was decided for that plan.
pub spec fn lists(text: [u8], outcome: Outcome) -> Bool {
  opaque

  any rows: List<List<Text>> {
    csv.is_written_table(text, rows, ',', true) and is_table_of(rows, outcome, outcome.countries)
  }
}

// The countries may be just the first few of the outcome's.
spec fn is_table_of(rows: [List<Text>], outcome: Outcome, countries: [Country]) -> Bool {
  Outcome { policy, verdicts, .. } = outcome
  rows.size == 1 + countries.size * policy.plans.size
    and rows[0] == ["country", "plan", "currency", "price", "claims"]
    and every index, country in countries {
      verdicts.get(index) is some(:priced(rungs)) and every at, plan in policy.plans {
        rungs.get(at) is some(rung)
          and rows.get(1 + index * policy.plans.size + at) is some(row)
          and is_row_of(row, outcome, country, plan, rung)
      }
    }
}

spec fn is_row_of(row: [Text], outcome: Outcome, country: Country, plan: Plan, rung: Rung) -> Bool {
  opaque

  row.size == 5
    and row[..3] == [country.name, plan.name, country.currency.code]
    and row[3] == fixed_point_text(rung.quote.price, country.currency.decimals)
    and row[4] == rung.claims.map(shown => shown.words(outcome.policy, outcome.step)).join("; ")
}

// Writes a price list that can be the next run's current one, unless a country has no prices.
pub fn write(outcome: Outcome) -> Text? {
  claim (result is none) == outcome.verdicts.any(verdict => verdict is :unpriced(_))
  claim if result is some(text) { lists(text, outcome) }

  Outcome { policy, countries, verdicts, .. } = outcome
  var rows: List<List<Text>> = [saved_headings]
  for index, country in countries {
    invariant is_table_of(rows, outcome, countries[..index])

    :priced(rungs) = verdicts[index] else return none
    rows += List.filled_by(
      policy.plans.size,
      at => cells(outcome, country, policy.plans[at], rungs[at]),
    )
  }

  to_csv(rows)
}

fn cells(outcome: Outcome, country: Country, plan: Plan, rung: Rung) -> List<Text> {
  claim is_row_of(result, outcome, country, plan, rung)

  price = country.currency.write(rung.quote.price)
  claims = rung.claims.map(shown => shown.wording(outcome.policy, outcome.step)).join("; ")
  [country.name, plan.name, country.currency.code, price, claims]
}

fn to_csv(rows: [List<Text>]) -> Text {
  proved require every row in rows { not row.is_empty() }

  claim csv.is_written_table(result, rows, ',', true)

  var writer = csv.Writer.for_people(',', line_ending: :lf)
  for at, row in rows {
    // The text so far reads back as the rows so far, and the lemma extends that by one.
    invariant csv.is_written_table(writer.pending_text(), rows[..at], ',', true)

    spec before = writer.pending_text()
    writer.write_row(row)
    proof csv.written_table_grows(writer.pending_text(), before, rows, at, writer)
  }

  writer.take_text()
}
