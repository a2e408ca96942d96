// A currency's rate and endings only matter if a country uses it.
import csv
import json
import server/scenarios { CommandResult, read_file, run_command, write_file }
import ../main { Files, first_report, refused, with_files }
import ../samples { SampleSetup, japan, two_countries }

with scenarios

test "a rate that no country uses can't stop the run" {
  rows = each("BTC,0.00001023456789", "RUB,N/A", "RUB,", "RUB,0", "CNY,7.1\nCNY,7.2")
  with_files(Files { setup: two_countries, rates: "{rows}\nJPY,150" }, () => {
    expect run_command("setup rates") == CommandResult { stdout: first_report }
  })
}

type Unused = btc | cny | rub

test "rates and endings that no country uses have no effect, whatever they say" (
  rates: List<(Unused, Text)>,
  endings: List<Text>,
  position: Size,
) {
  var rows: List<List<Text>> = rates.map(((code, rate)) => [code.name.upper_ascii(), rate])
  rows.insert(position % (rows.size + 1), ["JPY", "150"])
  var table = csv.Writer.for_programs(',')
  table.write_row(["currency", "rate"])
  for row in rows { table.write_row(row) }

  with_files(Files { setup: two_countries.with_endings("RUB", json.encode(endings)) }, () => {
    write_file("rates", table.take_text())
    expect run_command("setup rates") == CommandResult { stdout: first_report }
  })
}

test "endings that no country uses can be any JSON value" (endings: json.Sample) {
  with_files(Files { setup: two_countries.with_endings("RUB", endings.tree().json()) }, () => {
    expect run_command("setup rates") == CommandResult { stdout: first_report }
  })
}

test "endings that no country uses needn't be a list of text" {
  endings: List<(Text, Text)> = [
    ("JPY", `["00", "80"]`),
    ("RUB", "[90]"),
    ("EUR", "null"),
    ("GBP", `".99"`),
    ("CHF", `{"a": 1}`),
    ("USD", "99"),
  ]
  stdout = """
    Japan (JPY)
      monthly   800  keeps   4.1200 USD  new
      yearly   6600  keeps  34.0000 USD  new
      family   1480  keeps   7.6200 USD  new
      Claim for yearly: Save 31% compared with 12 × monthly
      Claim for family: Save 53% compared with 4 × monthly

    Countries: 0 unchanged, 1 with new prices, 0 with no prices

    """
  with_files(Files { setup: SampleSetup { endings, countries: [japan] } }, () => {
    expect run_command("setup rates --out new") == CommandResult { stdout }
  })
}

test "endings that a country uses have to be a list of text" {
  endings = each(`["00", 80]`, `"00"`, `["00", null]`, `{"a": 1}`, "80", "null")
  with_files(
    Files { setup: SampleSetup { countries: [japan] }.with_endings("JPY", endings) },
    () => {
      expect run_command("setup rates --out new")
        == refused("setup: the endings for JPY must be a list, with each one in quotes")
      expect read_file("new") is none
    },
  )
}
