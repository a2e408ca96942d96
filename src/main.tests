// These tests run the real main, and the real Python, on a simulated machine. Those of the run as
// a whole are here, with what the others share. The others are in scenes/, a file for each subject.
import server/scenarios { CommandResult, read_file, run_command, write_file }
import ./fixtures { setup_text, with_step }
import ./samples { SampleSetup, two_countries }

// What a scene starts with, in the files "setup", "rates" and "list". The rates have no headings.
pub data Files {
  setup: SampleSetup,
  rates: Text = "BRL,6.2\nCHF,0.82\nEUR,0.88\nINR,88.2\nJPY,150",
  list: Text? = none,
}

pub fn with_files(files: Files, scene: fn()) {
  scenarios.run(main, autostart: false, () => {
    write_file("setup", files.setup.text())
    write_file("rates", "currency,rate\n{files.rates}\n")
    if files.list is some(list) { write_file("list", list) }
    scene()
  })
}

pub fn list_of(rows: [Str]) -> Text { "country,plan,currency,price\n{rows.join("\n")}\n" }

pub const update = "setup rates --current list --out list"

pub fn refused(message: Str) -> CommandResult {
  CommandResult { exit_code: 2, stderr: "ladders: {message}\n" }
}

pub fn would_drop(column: Str, name: Str) -> CommandResult {
  refused("--out would drop column {column} from {name}: save under another name")
}

// Nothing is on sale yet.
pub const first_run = Files { setup: two_countries, rates: "JPY,150" }

pub const first_report = """
  United States (USD)
    monthly   4.99  keeps   4.2400 USD  new
    yearly   39.99  keeps  33.9900 USD  new
    Claim for yearly: Save 33% compared with 12 × monthly

  Japan (JPY)
    monthly  1000  keeps   4.2400 USD  new
    yearly   8000  keeps  33.9400 USD  new
    Claim for yearly: Save 33% compared with 12 × monthly

  Countries: 0 unchanged, 2 with new prices, 0 with no prices

  """

pub const first_list = """
  country,plan,currency,price,claims
  United States,monthly,USD,4.99,
  United States,yearly,USD,39.99,Save 33% compared with 12 × monthly
  Japan,monthly,JPY,1000,
  Japan,yearly,JPY,8000,Save 33% compared with 12 × monthly

  """

pub const us_rows = """
  United States,monthly,USD,4.99
  United States,yearly,USD,39.99
  United States,family,USD,8.99
  """

pub const japan_rows = """
  Japan,monthly,JPY,800
  Japan,yearly,JPY,6600
  Japan,family,JPY,1480
  """

pub const japan_list = list_of([japan_rows])

// Japan's list with more columns, whose cells are the same in every row.
pub fn japan_list_with(headings: Str, cells: Str) -> Text {
  rows = japan_rows.lines().map(row => "{row},{cells}\n")
  "country,plan,currency,price,{headings}\n{rows.join("")}"
}

// At 155 yen the list meets the constraints, though a fresh start would get none of its prices.
pub const japan_on_sale = Files {
  setup: SampleSetup { countries: [samples.japan] },
  rates: "JPY,155",
  list: japan_list,
}

pub const japan_report = """
  Japan (JPY)
    monthly   800  keeps   3.9870 USD  unchanged
    yearly   6600  keeps  32.9032 USD  unchanged
    family   1480  keeps   7.3741 USD  unchanged
    Claim for yearly: Save 31% compared with 12 × monthly
    Claim for family: Save 53% compared with 4 × monthly

  Countries: 1 unchanged, 0 with new prices, 0 with no prices

  """

pub const japan_saved = """
  country,plan,currency,price,claims
  Japan,monthly,JPY,800,
  Japan,yearly,JPY,6600,Save 31% compared with 12 × monthly
  Japan,family,JPY,1480,Save 53% compared with 4 × monthly

  """

fn with_tool(scene: fn()) {
  files: [(Str, [u8])] = [("setup", setup_text), ("rates", "currency,rate\nJPY,150\n")]
  scenarios.run(main, autostart: false, files: files, scene)
}

test "every country is priced" with scenarios {
  with_files(first_run, () => {
    expect run_command("setup rates") == CommandResult { stdout: first_report }
  })
}

test "a mistake in a file is reported with the file's name" with scenarios {
  with_files(first_run, () => {
    expect run_command("setup absent") == refused("absent: no such file or folder")
    write_file("rates", "currency,rate\nJPY,1\nJPY,1\n")
    expect run_command("setup rates") == refused("rates: JPY has two rates")
    write_file("rates", "currency,rate\n")
    expect run_command("setup rates")
      == refused("setup: Japan uses JPY, which has no exchange rate")
  })
}

fn run_with_current(rows: Str) -> CommandResult {
  write_file("current", "country,plan,currency,price\n{rows}\n")
  run_command("setup rates --current current")
}

fn is_refused_as_repeat(ran: CommandResult, option: Str) -> Bool {
  ran is CommandResult { exit_code: 2, stdout: "", .. }
    and ran.stderr.starts_with("ladders: {option} was given twice")
}

test "a second --current is refused, however it's written" with scenarios {
  (first, second) = (each("--current ", "--current="), each("--current ", "--current="))
  other = each("rest", "list")
  list = japan_list_with("product_id", "app")
  with_files(Files { ..japan_on_sale, list }, () => {
    write_file("rest", "country,plan,currency,price\n")
    ran = run_command("setup rates {first}list {second}{other} --out list")
    expect read_file("list") == list
    expect is_refused_as_repeat(ran, "--current")
  })
}

test "a second --out is refused, however it's written" with scenarios {
  (first, second) = (each("--out ", "--out="), each("--out ", "--out="))
  other = each("b", "a")
  with_files(japan_on_sale, () => {
    expect is_refused_as_repeat(run_command("setup rates {first}a {second}{other}"), "--out")
    expect read_file("a") is none and read_file("b") is none
  })
}

fn write_us_setup(plans: [Str], below: Int, above: Int) {
  write_file("rates", "currency,rate\nUSD,1\n")
  write_file(
    "setup",
    """
      \{
        "home_currency": "USD",
        "store_fee_percent": 15,
        "tolerance": \{"below_percent": {below}, "above_percent": {above}},
        "plans": [{plans.join(", ")}],
        "endings": \{"USD": [".49", ".99"]},
        "countries": [\{"name": "United States", "currency": "USD", "tax_percent": 0}]
      }
      """,
  )
}

const markets_setup = `
  {
    "home_currency": "USD",
    "store_fee_percent": 15,
    "tolerance": {"below_percent": 8, "above_percent": 12},
    "plans": [
      {"name": "monthly", "keep": 4.25},
      {"name": "yearly", "keep": 34, "savings": [{"percent": 30, "times": 12, "versus": "monthly"}]},
      {"name": "family", "keep": 7.65, "savings": [{"percent": 50, "times": 4, "versus": "monthly"}]}
    ],
    "regions": [
      {"name": "emerging", "level_percent": 40, "tolerance": {"below_percent": 15, "above_percent": 20}},
      {"name": "premium", "level_percent": 120}
    ],
    "endings": {
      "BRL": [".90"], "CHF": [".00", ".50"], "EUR": [".49", ".99"],
      "INR": ["49", "99"], "JPY": ["00", "80"], "USD": [".49", ".99"]
    },
    "countries": [COUNTRIES]
  }
  `

const japan = `"name": "Japan", "currency": "JPY", "tax_percent": 10`
const switzerland = `"name": "Switzerland", "currency": "CHF", "tax_percent": 8.1`
const us = `"name": "United States", "currency": "USD", "tax_percent": 7.5, "tax_in_price": false`

const premium = `, "region": "premium"`

fn fixed(plan: Str, price: Str) -> Text { ", \"fixed\": \{\"{plan}\": \"{price}\"}" }

const us_list = list_of([us_rows])

// Prices the countries that have these fields, and saves the list as "new". Each floor comes
// after its plan's name.
fn run_markets(
  countries: [Text],
  current: Str? = none,
  floors: [(Str, Str)] = [],
  step: Int? = none,
  yen: Int = 150,
) -> CommandResult {
  var setup = markets_setup.replace("COUNTRIES", countries.map(fields => "\{{fields}}").join(", "))
  for (plan, floor) in floors {
    setup = setup.replace("\"{plan}\", ", "\"{plan}\", \"floor\": {floor}, ")
  }

  write_file("setup", if step is some(percent) { with_step(setup, "{percent}") } else { setup })
  write_file("rates", "currency,rate\nBRL,6.2\nCHF,0.82\nEUR,0.88\nINR,88.2\nJPY,{yen}\n")
  write_file("list", current else return run_command("setup rates --out new"))
  run_command("setup rates --current list --out new")
}

test "a step gives the report and the saved list the same round figures" with scenarios {
  stdout = """
    Switzerland (CHF), premium at 120%
      monthly   5.50  keeps   5.2804 USD  new
      yearly   42.50  keeps  40.7560 USD  new
      family    9.50  keeps   9.1097 USD  new
      Claim for yearly: Save 35% compared with 12 × monthly
      Claim for family: Save 55% compared with 4 × monthly

    Japan (JPY)
      monthly   800  keeps   4.1200 USD  new
      yearly   6600  keeps  34.0000 USD  new
      family   1400  keeps   7.2133 USD  new, fixed
      Claim for yearly: Save 30% compared with 12 × monthly
      Claim for family: Save 55% compared with 4 × monthly

    Countries: 0 unchanged, 2 with new prices, 0 with no prices

    """
  saved = """
    country,plan,currency,price,claims
    Switzerland,monthly,CHF,5.50,
    Switzerland,yearly,CHF,42.50,Save 35% compared with 12 × monthly
    Switzerland,family,CHF,9.50,Save 55% compared with 4 × monthly
    Japan,monthly,JPY,800,
    Japan,yearly,JPY,6600,Save 30% compared with 12 × monthly
    Japan,family,JPY,1400,Save 55% compared with 4 × monthly

    """
  with_tool(() => {
    ran = run_markets([switzerland + premium, japan + fixed("family", "1400")], step: 5)
    expect ran == CommandResult { stdout } and read_file("new") == saved
  })
}

test "a country whose claims are rounded still counts as unchanged" with scenarios {
  current = us_list.replace("39.99", "40.49").replace("8.99", "9.49")
    + "Japan,monthly,JPY,800\nJapan,yearly,JPY,6600\nJapan,family,JPY,1480"
  stdout = """
    United States (USD)
      monthly   4.99  keeps   4.2400 USD  unchanged
      yearly   40.49  keeps  34.4200 USD  unchanged
      family    9.49  keeps   8.0700 USD  unchanged
      Claim for yearly: Save 30% compared with 12 × monthly
      Claim for family: Save 50% compared with 4 × monthly

    Japan (JPY)
      monthly   880  keeps   4.2500 USD  was 800
      yearly   6600  keeps  31.8750 USD  unchanged
      family   1480  keeps   7.1437 USD  unchanged
      Claim for yearly: Save 35% compared with 12 × monthly
      Claim for family: Save 55% compared with 4 × monthly
      Why monthly changed: 800 keeps 3.8625 USD, under the minimum of 3.9100 USD

    Countries: 1 unchanged, 1 with new prices, 0 with no prices

    """
  with_tool(() => {
    expect run_markets([us, japan], current, step: 5, yen: 160) == CommandResult { stdout }
  })
}

test "a saving that's midway between two round figures shows the lower" with scenarios {
  stdout = """
    United States (USD)
      monthly   4.99  keeps   4.2400 USD  new
      yearly   39.99  keeps  33.9900 USD  new
      family    8.99  keeps   7.6400 USD  new
      Claim for yearly: Save 30% compared with 12 × monthly
      Claim for family: Save 50% compared with 4 × monthly

    Switzerland (CHF), premium at 120%
      monthly   5.50  keeps   5.2804 USD  new
      yearly   42.50  keeps  40.7560 USD  new
      family   10.00  keeps   9.5853 USD  new, fixed
      Claim for yearly: Save 30% compared with 12 × monthly
      Claim for family: Save 50% compared with 4 × monthly

    Countries: 0 unchanged, 2 with new prices, 0 with no prices

    """
  with_tool(() => {
    expect run_markets([us, switzerland + premium + fixed("family", "10.00")], step: 10)
      == CommandResult { stdout }
  })
}

fn run_us_in_fives(plans: [Str], current_rows: Str) -> CommandResult {
  write_us_setup(plans, 8, 12)
  write_file("setup", with_step(read_file("setup") else panic("it was just written"), "5"))
  run_with_current(current_rows)
}

test "each saving is rounded by itself, unless it has no round figure" with scenarios {
  plans = [
    `{"name": "monthly", "keep": 4.25}`,
    `{"name": "half-year", "keep": 25, "savings": [{"percent": 1, "times": 6, "versus": "monthly"}]}`,
    `{"name": "yearly", "keep": 34.4, "savings": [{"percent": 30, "times": 12, "versus": "monthly"}`,
    `{"percent": 25, "times": 2, "versus": "half-year"}]}`,
  ]
  rows = """
    United States,monthly,USD,5.49
    United States,half-year,USD,31.99
    United States,yearly,USD,44.49
    """
  stdout = """
    United States (USD)
      monthly     5.49  keeps   4.6700 USD  unchanged
      half-year  31.99  keeps  27.1900 USD  unchanged
      yearly     44.49  keeps  37.8200 USD  unchanged
      Claim for half-year: Save 2% compared with 6 × monthly
      Claim for yearly: Save 30% compared with 12 × monthly
      Claim for yearly: Save 30% compared with 2 × half-year

    Countries: 1 unchanged, 0 with new prices, 0 with no prices

    """
  with_tool(() => {
    expect run_us_in_fives(plans, rows) == CommandResult { stdout }
  })
}

test "a reason's percentages aren't rounded" with scenarios {
  plans = [
    `{"name": "monthly", "keep": 4.25}`,
    `{"name": "yearly", "keep": 34.4, "savings": [{"percent": 30, "times": 12, "versus": "monthly"}]}`,
    `{"name": "family", "keep": 7.65, "savings": [{"percent": 50, "times": 4, "versus": "monthly"}]}`,
  ]
  rows = """
    United States,monthly,USD,4.99
    United States,yearly,USD,43.49
    United States,family,USD,9.49
    """
  stdout = """
    United States (USD)
      monthly   4.99  keeps   4.2400 USD  unchanged
      yearly   40.49  keeps  34.4200 USD  was 43.49
      family    9.49  keeps   8.0700 USD  unchanged
      Claim for yearly: Save 30% compared with 12 × monthly
      Claim for family: Save 50% compared with 4 × monthly
      Why yearly changed: yearly at 43.49 saves 27% against 12 × monthly at 4.99, short of the advertised 30%

    Countries: 0 unchanged, 1 with new prices, 0 with no prices

    """
  with_tool(() => {
    expect run_us_in_fives(plans, rows) == CommandResult { stdout }
  })
}

test "a step changes nothing but the claims, and never raises one" with scenarios {
  // The real savings are 33% and 54%, and the advertised ones are 30% and 50%.
  (step, yearly, family) = each(
    (1, 33, 54),
    (4, 32, 52),
    (5, 30, 50),
    (7, 30, 50),
    (13, 30, 52),
    (20, 30, 50),
    (25, 30, 50),
  )
  current = us_list.replace("39.99", "43.49")
  with_tool(() => {
    plain = run_markets([us], current).stdout + (read_file("new") else panic("it wasn't saved"))
    rounded = run_markets([us], current, step: step).stdout
      + (read_file("new") else panic("it wasn't saved"))
    expect plain.count("Save 33%") == 2 and plain.count("Save 54%") == 2
    expect rounded
      == plain.replace("Save 33%", "Save {yearly}%").replace("Save 54%", "Save {family}%")
  })
}

test "a round figure that's under the advertised saving gives way to it" with scenarios {
  setup = with_step(markets_setup, "5")
    .replace("COUNTRIES", "\{{us}}, \{{japan}}")
    .replace(`"percent": 30`, `"percent": 32`)
    .replace(`50, "times": 4`, `51, "times": 4, "versus": "monthly"}, {"percent": 2, "times": 2`)
  rows = """
    United States,monthly,USD,4.99
    United States,yearly,USD,37.99
    United States,family,USD,9.49
    Japan,monthly,JPY,880
    Japan,yearly,JPY,6980
    Japan,family,JPY,1480
    """
  stdout = """
    United States (USD)
      monthly   4.99  keeps   4.2400 USD  unchanged
      yearly   37.99  keeps  32.2900 USD  unchanged
      family    9.49  keeps   8.0700 USD  unchanged
      Claim for yearly: Save 35% compared with 12 × monthly
      Claim for family: Save 51% compared with 4 × monthly
      Claim for family: Save 4% compared with 2 × monthly

    Japan (JPY)
      monthly   880  keeps   4.5333 USD  unchanged
      yearly   6980  keeps  35.9533 USD  unchanged
      family   1480  keeps   7.6200 USD  unchanged
      Claim for yearly: Save 32% compared with 12 × monthly
      Claim for family: Save 55% compared with 4 × monthly
      Claim for family: Save 15% compared with 2 × monthly

    Countries: 2 unchanged, 0 with new prices, 0 with no prices

    """
  saved = """
    country,plan,currency,price,claims
    United States,monthly,USD,4.99,
    United States,yearly,USD,37.99,Save 35% compared with 12 × monthly
    "United States","family","USD","9.49","Save 51% compared with 4 × monthly; Save 4% compared with 2 × monthly"
    Japan,monthly,JPY,880,
    Japan,yearly,JPY,6980,Save 32% compared with 12 × monthly
    "Japan","family","JPY","1480","Save 55% compared with 4 × monthly; Save 15% compared with 2 × monthly"

    """
  with_tool(() => {
    write_file("setup", setup)
    write_file("list", "country,plan,currency,price\n{rows}\n")
    expect run_command(update) == CommandResult { stdout } and read_file("list") == saved
  })
}

test "a step that's out of range is refused" with scenarios {
  with_tool(() => {
    ran = run_markets([us], step: each(0, 26))
    expect ran is CommandResult { exit_code: 2, stdout: "", .. }
    expect ran.stderr.contains("claim_step_percent") and read_file("new") is none
  })
}
