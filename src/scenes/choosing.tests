// Which prices are chosen, and the countries that can have none.
import server/scenarios { CommandResult, run_command, write_file }
import ../main { Files, with_files }
import ../samples { SampleSetup, SampleTolerance, plan, two_countries, us }

with scenarios

test "the worst miss is the smallest, even beyond the tolerance's narrower side" {
  setup = SampleSetup {
    tolerance: SampleTolerance { below: 20, above: 5 },
    plans: [plan("monthly", "8.5"), plan("yearly", "70").saving(40, 12, "monthly")],
    countries: [us],
  }

  stdout = """
    United States (USD)
      monthly  10.49  keeps   8.9200 USD  new
      yearly   75.49  keeps  64.1700 USD  new
      Claim for yearly: Save 40% compared with 12 × monthly

    Countries: 0 unchanged, 1 with new prices, 0 with no prices

    """
  with_files(Files { setup, rates: "USD,1" }, () => {
    write_file("empty", "")
    expect run_command("setup rates --out empty") == CommandResult { stdout }
  })
}

test "the worst miss is the smallest with four plans" {
  setup = SampleSetup {
    tolerance: SampleTolerance { below: 10, above: 10 },
    plans: [
      plan("monthly", "4"),
      plan("yearly", "35").saving(30, 12, "monthly"),
      plan("family", "7").saving(50, 4, "monthly"),
      plan("student", "2.4"),
    ],
    countries: [us],
  }

  stdout = """
    United States (USD)
      monthly   4.99  keeps   4.2400 USD  new
      yearly   40.99  keeps  34.8400 USD  new
      family    7.99  keeps   6.7900 USD  new
      student   2.99  keeps   2.5400 USD  new
      Claim for yearly: Save 31% compared with 12 × monthly
      Claim for family: Save 59% compared with 4 × monthly

    Countries: 0 unchanged, 1 with new prices, 0 with no prices

    """
  with_files(Files { setup, rates: "USD,1" }, () => {
    expect run_command("setup rates --out list") == CommandResult { stdout }
  })
}

test "a country that can't be priced doesn't hide the others" {
  with_files(Files { setup: two_countries.with_endings("USD", `["9.99"]`) }, () => {
    ran = run_command("setup rates")
    expect ran.exit_code == 1
      and ran.stderr == "ladders: 1 country can't be priced, so there's no price list\n"
    expect ran.stdout.contains("(USD)\n  NO PRICES") and ran.stdout.contains("monthly  1000")
    expect ran.stdout.ends_with("Countries: 0 unchanged, 1 with new prices, 1 with no prices\n")
  })
}
