// The savings that buyers are shown, when the setup has a step.
import server/scenarios { CommandResult, read_file, run_command, write_file }
import ../main { Files, japan_rows, list_of, update, with_files }
import ../samples { SampleSetup, family, japan, monthly, plan, premium, switzerland, us }

with scenarios

test "a step gives the report and the saved list the same round figures" {
  setup = SampleSetup {
    regions: [premium],
    step: "5",
    countries: [switzerland.in_region("premium"), japan.fixing("family", "1400")],
  }

  stdout = """
    Switzerland (CHF), premium at 120%
      monthly   5.50  keeps   5.2804 USD  new
      yearly   42.50  keeps  40.7560 USD  new
      family    9.50  keeps   9.1097 USD  new
      Claim for yearly: Save 35% compared with 12 × monthly
      Claim for family: Save 55% compared with 4 × monthly

    Japan (JPY)
      monthly   800  keeps   4.1200 USD  new
      yearly   6600  keeps  34.0000 USD  new
      family   1400  keeps   7.2133 USD  new, fixed
      Claim for yearly: Save 30% compared with 12 × monthly
      Claim for family: Save 55% compared with 4 × monthly

    Countries: 0 unchanged, 2 with new prices, 0 with no prices

    """
  saved = """
    country,plan,currency,price,claims
    Switzerland,monthly,CHF,5.50,
    Switzerland,yearly,CHF,42.50,Save 35% compared with 12 × monthly
    Switzerland,family,CHF,9.50,Save 55% compared with 4 × monthly
    Japan,monthly,JPY,800,
    Japan,yearly,JPY,6600,Save 30% compared with 12 × monthly
    Japan,family,JPY,1400,Save 55% compared with 4 × monthly

    """
  with_files(Files { setup }, () => {
    expect run_command("setup rates --out new") == CommandResult { stdout }
    expect read_file("new") == saved
  })
}

test "a country whose claims are rounded still counts as unchanged" {
  setup = SampleSetup { step: "5", countries: [us, japan] }
  list = list_of([
    "United States,monthly,USD,4.99",
    "United States,yearly,USD,40.49",
    "United States,family,USD,9.49",
    japan_rows,
  ])
  stdout = """
    United States (USD)
      monthly   4.99  keeps   4.2400 USD  unchanged
      yearly   40.49  keeps  34.4200 USD  unchanged
      family    9.49  keeps   8.0700 USD  unchanged
      Claim for yearly: Save 30% compared with 12 × monthly
      Claim for family: Save 50% compared with 4 × monthly

    Japan (JPY)
      monthly   880  keeps   4.2500 USD  was 800
      yearly   6600  keeps  31.8750 USD  unchanged
      family   1480  keeps   7.1437 USD  unchanged
      Claim for yearly: Save 35% compared with 12 × monthly
      Claim for family: Save 55% compared with 4 × monthly
      Why monthly changed: 800 keeps 3.8625 USD, under the minimum of 3.9100 USD

    Countries: 1 unchanged, 1 with new prices, 0 with no prices

    """
  with_files(Files { setup, rates: "JPY,160", list }, () => {
    expect run_command("setup rates --current list --out new") == CommandResult { stdout }
  })
}

test "with a step of 10, savings of 33% to 35% show as 30%" {
  setup = SampleSetup {
    regions: [premium],
    step: "10",
    countries: [us, switzerland.in_region("premium").fixing("family", "10.00")],
  }

  stdout = """
    United States (USD)
      monthly   4.99  keeps   4.2400 USD  new
      yearly   39.99  keeps  33.9900 USD  new
      family    8.99  keeps   7.6400 USD  new
      Claim for yearly: Save 30% compared with 12 × monthly
      Claim for family: Save 50% compared with 4 × monthly

    Switzerland (CHF), premium at 120%
      monthly   5.50  keeps   5.2804 USD  new
      yearly   42.50  keeps  40.7560 USD  new
      family   10.00  keeps   9.5853 USD  new, fixed
      Claim for yearly: Save 30% compared with 12 × monthly
      Claim for family: Save 50% compared with 4 × monthly

    Countries: 0 unchanged, 2 with new prices, 0 with no prices

    """
  with_files(Files { setup }, () => {
    expect run_command("setup rates --out new") == CommandResult { stdout }
  })
}

test "each saving is rounded by itself, unless it has no round figure" {
  setup = SampleSetup {
    plans: [
      monthly,
      plan("half-year", "25").saving(1, 6, "monthly"),
      plan("yearly", "34.4").saving(30, 12, "monthly").saving(25, 2, "half-year"),
    ],
    step: "5",
    countries: [us],
  }

  rows = """
    United States,monthly,USD,5.49
    United States,half-year,USD,31.99
    United States,yearly,USD,44.49
    """
  stdout = """
    United States (USD)
      monthly     5.49  keeps   4.6700 USD  unchanged
      half-year  31.99  keeps  27.1900 USD  unchanged
      yearly     44.49  keeps  37.8200 USD  unchanged
      Claim for half-year: Save 2% compared with 6 × monthly
      Claim for yearly: Save 30% compared with 12 × monthly
      Claim for yearly: Save 30% compared with 2 × half-year

    Countries: 1 unchanged, 0 with new prices, 0 with no prices

    """
  with_files(Files { setup, list: list_of([rows]) }, () => {
    expect run_command("setup rates --current list") == CommandResult { stdout }
  })
}

test "a round figure that's under the advertised saving gives way to it" {
  setup = SampleSetup {
    plans: [
      monthly,
      plan("yearly", "34").saving(32, 12, "monthly"),
      plan("family", "7.65").saving(51, 4, "monthly").saving(2, 2, "monthly"),
    ],
    step: "5",
    countries: [us, japan],
  }

  rows = """
    United States,monthly,USD,4.99
    United States,yearly,USD,37.99
    United States,family,USD,9.49
    Japan,monthly,JPY,880
    Japan,yearly,JPY,6980
    Japan,family,JPY,1480
    """
  stdout = """
    United States (USD)
      monthly   4.99  keeps   4.2400 USD  unchanged
      yearly   37.99  keeps  32.2900 USD  unchanged
      family    9.49  keeps   8.0700 USD  unchanged
      Claim for yearly: Save 35% compared with 12 × monthly
      Claim for family: Save 51% compared with 4 × monthly
      Claim for family: Save 4% compared with 2 × monthly

    Japan (JPY)
      monthly   880  keeps   4.5333 USD  unchanged
      yearly   6980  keeps  35.9533 USD  unchanged
      family   1480  keeps   7.6200 USD  unchanged
      Claim for yearly: Save 32% compared with 12 × monthly
      Claim for family: Save 55% compared with 4 × monthly
      Claim for family: Save 15% compared with 2 × monthly

    Countries: 2 unchanged, 0 with new prices, 0 with no prices

    """
  saved = """
    country,plan,currency,price,claims
    United States,monthly,USD,4.99,
    United States,yearly,USD,37.99,Save 35% compared with 12 × monthly
    "United States","family","USD","9.49","Save 51% compared with 4 × monthly; Save 4% compared with 2 × monthly"
    Japan,monthly,JPY,880,
    Japan,yearly,JPY,6980,Save 32% compared with 12 × monthly
    "Japan","family","JPY","1480","Save 55% compared with 4 × monthly; Save 15% compared with 2 × monthly"

    """
  with_files(Files { setup, list: list_of([rows]) }, () => {
    expect run_command(update) == CommandResult { stdout } and read_file("list") == saved
  })
}

test "a reason's percentages aren't rounded" {
  setup = SampleSetup {
    plans: [monthly, plan("yearly", "34.4").saving(30, 12, "monthly"), family],
    step: "5",
    countries: [us],
  }

  rows = """
    United States,monthly,USD,4.99
    United States,yearly,USD,43.49
    United States,family,USD,9.49
    """
  stdout = """
    United States (USD)
      monthly   4.99  keeps   4.2400 USD  unchanged
      yearly   40.49  keeps  34.4200 USD  was 43.49
      family    9.49  keeps   8.0700 USD  unchanged
      Claim for yearly: Save 30% compared with 12 × monthly
      Claim for family: Save 50% compared with 4 × monthly
      Why yearly changed: yearly at 43.49 saves 27% against 12 × monthly at 4.99, short of the advertised 30%

    Countries: 0 unchanged, 1 with new prices, 0 with no prices

    """
  with_files(Files { setup, list: list_of([rows]) }, () => {
    expect run_command("setup rates --current list") == CommandResult { stdout }
  })
}

fn report_and_list() -> Text {
  ran = run_command("setup rates --current list --out new")
  ran.stdout + (read_file("new") else panic("it wasn't saved"))
}

test "a step changes nothing but the claims, and never raises one" {
  // The real savings are 33% and 54%, and the advertised ones are 30% and 50%.
  (step, for_yearly, for_family) = each(
    (1, 33, 54),
    (4, 32, 52),
    (5, 30, 50),
    (7, 30, 50),
    (13, 30, 52),
    (20, 30, 50),
    (25, 30, 50),
  )
  setup = SampleSetup { countries: [us] }
  list = list_of([
    "United States,monthly,USD,4.99",
    "United States,yearly,USD,43.49",
    "United States,family,USD,8.99",
  ])
  with_files(Files { setup, list }, () => {
    plain = report_and_list()
    write_file("setup", SampleSetup { ..setup, step: "{step}" }.text())
    rounded = report_and_list()
    expect plain.count("Save 33%") == 2 and plain.count("Save 54%") == 2
    expect rounded
      == plain.replace("Save 33%", "Save {for_yearly}%").replace("Save 54%", "Save {for_family}%")
  })
}

test "a step that's out of range is refused" {
  with_files(Files { setup: SampleSetup { step: each("0", "26"), countries: [us] } }, () => {
    ran = run_command("setup rates --out new")
    expect ran is CommandResult { exit_code: 2, stdout: "", .. }
    expect ran.stderr.contains("claim_step_percent") and read_file("new") is none
  })
}
