// These tests run the real main, and the real Python, on a simulated machine. Those of the run as
// a whole are here, with what the others share. The others are in scenes/, a file for each subject.
import server/scenarios { CommandResult, read_file, run_command, write_file }
import ./samples { SampleSetup, japan, two_countries }

// What a scene starts with, in the files "setup", "rates" and "list". The rates have no headings.
pub data Files {
  setup: SampleSetup,
  rates: Text = "BRL,6.2\nCHF,0.82\nEUR,0.88\nINR,88.2\nJPY,150",
  list: Text? = none,
}

pub fn with_files(files: Files, scene: fn()) {
  scenarios.run(main, autostart: false, () => {
    write_file("setup", files.setup.text())
    write_file("rates", "currency,rate\n{files.rates}\n")
    if files.list is some(list) { write_file("list", list) }
    scene()
  })
}

pub fn list_of(rows: [Str]) -> Text { "country,plan,currency,price\n{rows.join("\n")}\n" }

pub const update = "setup rates --current list --out list"

pub fn refused(message: Str) -> CommandResult {
  CommandResult { exit_code: 2, stderr: "ladders: {message}\n" }
}

pub fn would_drop(column: Str, name: Str) -> CommandResult {
  refused("--out would drop column {column} from {name}: save under another name")
}

// Nothing is on sale yet.
pub const first_run = Files { setup: two_countries, rates: "JPY,150" }

pub const first_report = """
  United States (USD)
    monthly   4.99  keeps   4.2400 USD  new
    yearly   39.99  keeps  33.9900 USD  new
    Claim for yearly: Save 33% compared with 12 × monthly

  Japan (JPY)
    monthly  1000  keeps   4.2400 USD  new
    yearly   8000  keeps  33.9400 USD  new
    Claim for yearly: Save 33% compared with 12 × monthly

  Countries: 0 unchanged, 2 with new prices, 0 with no prices

  """

pub const first_list = """
  country,plan,currency,price,claims
  United States,monthly,USD,4.99,
  United States,yearly,USD,39.99,Save 33% compared with 12 × monthly
  Japan,monthly,JPY,1000,
  Japan,yearly,JPY,8000,Save 33% compared with 12 × monthly

  """

pub const japan_rows = """
  Japan,monthly,JPY,800
  Japan,yearly,JPY,6600
  Japan,family,JPY,1480
  """

pub const japan_list = list_of([japan_rows])

// Japan's list with more columns, whose cells are the same in every row.
pub fn japan_list_with(headings: Str, cells: Str) -> Text {
  rows = japan_rows.lines().map(row => "{row},{cells}\n")
  "country,plan,currency,price,{headings}\n{rows.join("")}"
}

// At 155 yen the list meets the constraints, though a fresh start would get none of its prices.
pub const japan_on_sale = Files {
  setup: SampleSetup { countries: [japan] },
  rates: "JPY,155",
  list: japan_list,
}

pub const japan_report = """
  Japan (JPY)
    monthly   800  keeps   3.9870 USD  unchanged
    yearly   6600  keeps  32.9032 USD  unchanged
    family   1480  keeps   7.3741 USD  unchanged
    Claim for yearly: Save 31% compared with 12 × monthly
    Claim for family: Save 53% compared with 4 × monthly

  Countries: 1 unchanged, 0 with new prices, 0 with no prices

  """

pub const japan_saved = """
  country,plan,currency,price,claims
  Japan,monthly,JPY,800,
  Japan,yearly,JPY,6600,Save 31% compared with 12 × monthly
  Japan,family,JPY,1480,Save 53% compared with 4 × monthly

  """

test "every country is priced" with scenarios {
  with_files(first_run, () => {
    expect run_command("setup rates") == CommandResult { stdout: first_report }
  })
}

test "a mistake in a file is reported with the file's name" with scenarios {
  with_files(first_run, () => {
    expect run_command("setup absent") == refused("absent: no such file or folder")
    write_file("rates", "currency,rate\nJPY,1\nJPY,1\n")
    expect run_command("setup rates") == refused("rates: JPY has two rates")
    write_file("rates", "currency,rate\n")
    expect run_command("setup rates")
      == refused("setup: Japan uses JPY, which has no exchange rate")
  })
}

fn is_refused_as_repeat(ran: CommandResult, option: Str) -> Bool {
  ran is CommandResult { exit_code: 2, stdout: "", .. }
    and ran.stderr.starts_with("ladders: {option} was given twice")
}

test "a second --current is refused, however it's written" with scenarios {
  (first, second) = (each("--current ", "--current="), each("--current ", "--current="))
  other = each("rest", "list")
  list = japan_list_with("product_id", "app")
  with_files(Files { ..japan_on_sale, list }, () => {
    write_file("rest", "country,plan,currency,price\n")
    ran = run_command("setup rates {first}list {second}{other} --out list")
    expect read_file("list") == list
    expect is_refused_as_repeat(ran, "--current")
  })
}

test "a second --out is refused, however it's written" with scenarios {
  (first, second) = (each("--out ", "--out="), each("--out ", "--out="))
  other = each("b", "a")
  with_files(japan_on_sale, () => {
    expect is_refused_as_repeat(run_command("setup rates {first}a {second}{other}"), "--out")
    expect read_file("a") is none and read_file("b") is none
  })
}
