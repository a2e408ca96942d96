// How the prices that are on sale are read, and when they stay.
import server/scenarios { CommandResult, read_file, run_command, write_file }
import ../main { Files, first_run, japan_on_sale, list_of, refused, update, with_files }
import ../samples { SampleSetup, japan, switzerland }

with scenarios

test "current prices stay until the rate takes them out of the tolerance" {
  list = list_of(["Japan,yearly,JPY,7800", "Japan,monthly,JPY,1080"])
  with_files(Files { ..first_run, list }, () => {
    calm = run_command("setup rates --current list").stdout
    expect calm.contains("1080  keeps   4.5800 USD  unchanged")
    expect calm.ends_with("Countries: 1 unchanged, 1 with new prices, 0 with no prices\n")

    write_file("rates", "currency,rate\nJPY,160\n")
    weaker = run_command("setup rates --current list").stdout
    expect weaker.contains("1080  keeps   4.2937 USD  unchanged")
    expect weaker.contains("8580  keeps  34.1250 USD  was 7800")
  })
}

test "a country isn't counted as unchanged if one of its prices changed" {
  stdout = """
    Japan (JPY)
      monthly   880  keeps   4.2500 USD  was 800
      yearly   6600  keeps  31.8750 USD  unchanged
      family   1480  keeps   7.1437 USD  unchanged
      Claim for yearly: Save 37% compared with 12 × monthly
      Claim for family: Save 57% compared with 4 × monthly
      Why monthly changed: 800 keeps 3.8625 USD, under the minimum of 3.9100 USD

    Countries: 0 unchanged, 1 with new prices, 0 with no prices

    """
  with_files(Files { ..japan_on_sale, rates: "JPY,160" }, () => {
    expect run_command("setup rates --current list") == CommandResult { stdout }
  })
}

test "current prices are found in a list that a spreadsheet has rearranged" {
  rows = [
    "\u{feff}price,plan,note,currency,country",
    `7800, yearly ,,JPY,"Japan"`,
    "1080,monthly,x,JPY,Japan",
  ]
  with_files(Files { ..first_run, list: rows.join("\r\n") }, () => {
    printed = run_command("setup rates --current list").stdout
    expect printed.contains("monthly  1080  keeps   4.5800 USD  unchanged")
    expect printed.contains("yearly   7800  keeps  33.0933 USD  unchanged")
  })
}

test "a spreadsheet's blank row in the current list is passed over" {
  list = list_of(["Japan,yearly,JPY,7800", ",,,", "Japan,monthly,JPY,1080"])
  with_files(Files { ..first_run, list }, () => {
    ran = run_command("setup rates --current list")
    expect ran.stdout.ends_with("Countries: 1 unchanged, 1 with new prices, 0 with no prices\n")
  })
}

test "a spreadsheet's list may drop zeros, lack a plan and have a price that must change" {
  rows = [
    "\u{feff}price, plan ,currency,country",
    "4.5,monthly,CHF,Switzerland",
    `36, yearly ,CHF,"Switzerland"`,
    "8.00,family,CHF,Switzerland",
    ",,,",
    "7950,yearly,JPY,Japan",
    "800,monthly,JPY,Japan",
  ]
  stdout = """
    Switzerland (CHF)
      monthly   4.50  keeps   4.3170 USD  unchanged
      yearly   36.00  keeps  34.5121 USD  unchanged
      family    8.00  keeps   7.6707 USD  unchanged
      Claim for yearly: Save 33% compared with 12 × monthly
      Claim for family: Save 55% compared with 4 × monthly

    Japan (JPY)
      monthly   800  keeps   4.1200 USD  unchanged
      yearly   6600  keeps  34.0000 USD  was 7950
      family   1480  keeps   7.6200 USD  new
      Claim for yearly: Save 31% compared with 12 × monthly
      Claim for family: Save 53% compared with 4 × monthly
      Why yearly changed: 7950 doesn't have a permitted ending
      Why yearly changed: 7950 keeps 40.9533 USD, over the maximum of 38.0800 USD

    Countries: 1 unchanged, 1 with new prices, 0 with no prices

    """
  setup = SampleSetup { countries: [switzerland, japan] }
  with_files(Files { setup, list: rows.join("\r\n") + "\r\n" }, () => {
    expect run_command("setup rates --current list --out new") == CommandResult { stdout }
  })
}

test "a current list that can't be read isn't taken for an empty one" {
  list: Text? = each(none, "", "country,plan,price\n", "country,plan,currency,price\nJapan,mon")
  with_files(Files { ..first_run, list }, () => {
    expect run_command(update) is CommandResult { exit_code: 2, stdout: "", .. }
    expect read_file("list") == list
  })
}

test "a current price that doesn't fit the setup is refused" {
  (rows, message) = each(
    ("Japn,monthly,JPY,980", "monthly in Japn: the setup has no such country"),
    ("Japan,weekly,JPY,980", "weekly in Japan: the setup has no such plan"),
    ("Japan,yearly,USD,40", "yearly in Japan: the price is in USD, but the country uses JPY"),
    (
      "Japan,yearly,JPY,8.000",
      `yearly in Japan: "8.000" isn't a price in JPY, which has 0 decimals`,
    ),
    (
      "Japan,yearly,JPY,' 8000",
      `yearly in Japan: " 8000" isn't a price in JPY, which has 0 decimals`,
    ),
    ("Japan,yearly,JPY,1\nJapan,yearly,JPY,2", "yearly in Japan: it has two prices"),
  )
  with_files(Files { ..first_run, list: list_of([rows]) }, () => {
    expect run_command("setup rates --current list") == refused("list: {message}")
  })
}

test "a misspelled country stops the run before the list is saved" {
  list = list_of(["Japan,monthly,JPY,800", "Japn,yearly,JPY,6600"])
  with_files(Files { ..japan_on_sale, rates: "JPY,150", list }, () => {
    expect run_command(update) == refused("list: yearly in Japn: the setup has no such country")
    expect read_file("list") == list
  })
}
