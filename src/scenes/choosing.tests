// Which prices are chosen, and the countries that can have none.
import server/scenarios { CommandResult, read_file, run_command, write_file }
import ../main { Files, with_files }
import ../samples {
  SampleCountry, SampleSetup, SampleTolerance, germany, japan, plan, two_countries, us,
}

with scenarios

test "the worst miss is the smallest, even beyond the tolerance's narrower side" {
  setup = SampleSetup {
    tolerance: SampleTolerance { below: 20, above: 5 },
    plans: [plan("monthly", "8.5"), plan("yearly", "70").saving(40, 12, "monthly")],
    countries: [us],
  }

  stdout = """
    United States (USD)
      monthly  10.49  keeps   8.9200 USD  new
      yearly   75.49  keeps  64.1700 USD  new
      Claim for yearly: Save 40% compared with 12 × monthly

    Countries: 0 unchanged, 1 with new prices, 0 with no prices

    """
  with_files(Files { setup, rates: "USD,1" }, () => {
    write_file("empty", "")
    expect run_command("setup rates --out empty") == CommandResult { stdout }
  })
}

test "the worst miss is the smallest with four plans" {
  setup = SampleSetup {
    tolerance: SampleTolerance { below: 10, above: 10 },
    plans: [
      plan("monthly", "4"),
      plan("yearly", "35").saving(30, 12, "monthly"),
      plan("family", "7").saving(50, 4, "monthly"),
      plan("student", "2.4"),
    ],
    countries: [us],
  }

  stdout = """
    United States (USD)
      monthly   4.99  keeps   4.2400 USD  new
      yearly   40.99  keeps  34.8400 USD  new
      family    7.99  keeps   6.7900 USD  new
      student   2.99  keeps   2.5400 USD  new
      Claim for yearly: Save 31% compared with 12 × monthly
      Claim for family: Save 59% compared with 4 × monthly

    Countries: 0 unchanged, 1 with new prices, 0 with no prices

    """
  with_files(Files { setup, rates: "USD,1" }, () => {
    expect run_command("setup rates --out list") == CommandResult { stdout }
  })
}

test "a country that can't be priced doesn't hide the others" {
  with_files(Files { setup: two_countries.with_endings("USD", `["9.99"]`) }, () => {
    ran = run_command("setup rates")
    expect ran.exit_code == 1
      and ran.stderr == "ladders: 1 country can't be priced, so there's no price list\n"
    expect ran.stdout.contains("(USD)\n  NO PRICES") and ran.stdout.contains("monthly  1000")
    expect ran.stdout.ends_with("Countries: 0 unchanged, 1 with new prices, 1 with no prices\n")
  })
}

test "prices have their own currency's decimals, and what's kept is in the home currency" {
  kuwait = SampleCountry { name: "Kuwait", currency: "KWD", tax: "0", fee: "30" }
  setup = SampleSetup { home: "EUR", countries: [germany, us, kuwait] }.with_endings(
    "KWD",
    `[".250", ".500", ".750", ".000"]`,
  )
  stdout = """
    Germany (EUR)
      monthly   5.99  keeps   4.2800 EUR  new
      yearly   47.49  keeps  33.9200 EUR  new
      family   10.49  keeps   7.5000 EUR  new
      Claim for yearly: Save 33% compared with 12 × monthly
      Claim for family: Save 56% compared with 4 × monthly

    United States (USD)
      monthly   5.49  keeps   4.1109 EUR  new
      yearly   45.49  keeps  34.0404 EUR  new
      family    9.99  keeps   7.4735 EUR  new
      Claim for yearly: Save 30% compared with 12 × monthly
      Claim for family: Save 54% compared with 4 × monthly

    Kuwait (KWD)
      monthly   2.000  keeps   4.0229 EUR  new
      yearly   16.750  keeps  33.6925 EUR  new
      family    3.750  keeps   7.5431 EUR  new
      Claim for yearly: Save 30% compared with 12 × monthly
      Claim for family: Save 53% compared with 4 × monthly

    Countries: 0 unchanged, 3 with new prices, 0 with no prices

    """
  with_files(Files { setup, rates: "USD,1.136\nKWD,0.348" }, () => {
    expect run_command("setup rates --out new") == CommandResult { stdout }
  })
}

test "a target between two permitted prices leaves its country without any" {
  setup = SampleSetup { plans: [plan("tip", "1.05")], countries: [us, japan] }
  stdout = """
    United States (USD)
      NO PRICES: no permitted price for tip keeps 0.9660 USD to 1.1760 USD
      0.99 would keep 0.8400 USD
      1.49 would keep 1.2700 USD

    Japan (JPY)
      tip  200  keeps  1.0333 USD  new

    Countries: 0 unchanged, 1 with new prices, 1 with no prices

    """
  with_files(Files { setup }, () => {
    ran = run_command("setup rates --out new")
    expect ran.exit_code == 1 and ran.stdout == stdout and read_file("new") is none
  })
}

test "two savings that can't both be given leave a country without prices" {
  setup = SampleSetup {
    plans: [
      plan("monthly", "4.6"),
      plan("yearly", "44").saving(30, 12, "monthly"),
      plan("family", "74").saving(25, 2, "yearly"),
    ],
    countries: [us],
  }

  stdout = """
    United States (USD)
      NO PRICES: within the tolerance, family can't save 25% while yearly saves 30% against 12 × monthly
      At best, family at 80.49 saves 19% against 2 × yearly at 49.99

    Countries: 0 unchanged, 0 with new prices, 1 with no prices

    """
  with_files(Files { setup, rates: "USD,1" }, () => {
    ran = run_command("setup rates --out new")
    expect ran.exit_code == 1 and ran.stdout == stdout and read_file("new") is none
  })
}
