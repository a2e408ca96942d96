// Regions, floors and fixed prices.
import server/scenarios { CommandResult, read_file, run_command }
import ../main { Files, japan_rows, list_of, refused, with_files }
import ../samples {
  SampleSetup, brazil, emerging, family, germany, india, japan, monthly, premium, switzerland, us,
  yearly,
}

with scenarios

const us_rows = """
  United States,monthly,USD,4.99
  United States,yearly,USD,39.99
  United States,family,USD,8.99
  """

test "a region's countries have its level and its tolerance" {
  setup = SampleSetup {
    regions: [emerging, premium],
    countries: [us, india.in_region("emerging"), switzerland.in_region("premium")],
  }

  list = list_of([
    us_rows,
    "India,monthly,INR,499.00",
    "India,yearly,INR,4149.00",
    "India,family,INR,949.00",
  ])
  stdout = """
    United States (USD)
      monthly   4.99  keeps   4.2400 USD  unchanged
      yearly   39.99  keeps  33.9900 USD  unchanged
      family    8.99  keeps   7.6400 USD  unchanged
      Claim for yearly: Save 33% compared with 12 × monthly
      Claim for family: Save 54% compared with 4 × monthly

    India (INR), emerging at 40%
      monthly   199.00  keeps   1.6251 USD  was 499.00
      yearly   1649.00  keeps  13.4675 USD  was 4149.00
      family    349.00  keeps   2.8503 USD  was 949.00
      Claim for yearly: Save 30% compared with 12 × monthly
      Claim for family: Save 56% compared with 4 × monthly
      Why monthly changed: 499.00 keeps 4.0753 USD, over the maximum of 2.0400 USD
      Why yearly changed: 4149.00 keeps 33.8852 USD, over the maximum of 16.3200 USD
      Why family changed: 949.00 keeps 7.7505 USD, over the maximum of 3.6720 USD

    Switzerland (CHF), premium at 120%
      monthly   5.50  keeps   5.2804 USD  new
      yearly   42.50  keeps  40.7560 USD  new
      family    9.50  keeps   9.1097 USD  new
      Claim for yearly: Save 35% compared with 12 × monthly
      Claim for family: Save 56% compared with 4 × monthly

    Countries: 1 unchanged, 2 with new prices, 0 with no prices

    """
  with_files(Files { setup, list }, () => {
    expect run_command("setup rates --current list --out new") == CommandResult { stdout }
  })
}

test "an unknown region is refused" {
  setup = SampleSetup { regions: [emerging, premium], countries: [india.in_region("asia")] }
  with_files(Files { setup }, () => {
    expect run_command("setup rates --out new")
      == refused(`setup: India is in "asia", which isn't a listed region`)
    expect read_file("new") is none
  })
}

test "a current price that's within the tolerance changes if it's under the floor" {
  setup = SampleSetup {
    plans: [monthly, yearly, family.with_floor("2.75")],
    regions: [emerging, premium],
    countries: [japan, brazil.in_region("emerging")],
  }

  list = list_of([
    japan_rows,
    "Brazil,monthly,BRL,10.90",
    "Brazil,yearly,BRL,86.90",
    "Brazil,family,BRL,19.90",
  ])
  stdout = """
    Japan (JPY)
      monthly   800  keeps   4.1200 USD  unchanged
      yearly   6600  keeps  34.0000 USD  unchanged
      family   1480  keeps   7.6200 USD  unchanged
      Claim for yearly: Save 31% compared with 12 × monthly
      Claim for family: Save 53% compared with 4 × monthly

    Brazil (BRL), emerging at 40%
      monthly  10.90  keeps   1.4935 USD  unchanged
      yearly   86.90  keeps  11.9129 USD  unchanged
      family   20.90  keeps   2.8645 USD  was 19.90
      Claim for yearly: Save 33% compared with 12 × monthly
      Claim for family: Save 52% compared with 4 × monthly
      Why family changed: 19.90 keeps 2.7274 USD, under the floor of 2.7500 USD

    Countries: 1 unchanged, 1 with new prices, 0 with no prices

    """
  with_files(Files { setup, list }, () => {
    expect run_command("setup rates --current list --out new") == CommandResult { stdout }
  })
}

test "one plan's floor raises a region's whole ladder" {
  setup = SampleSetup {
    plans: [monthly.with_floor("1.5"), yearly.with_floor("17"), family.with_floor("3")],
    regions: [emerging, premium],
    countries: [india.in_region("emerging"), switzerland.in_region("premium")],
  }

  stdout = """
    India (INR), emerging at 55% (raised from 40%)
      monthly   299.00  keeps   2.4419 USD  new
      yearly   2299.00  keeps  18.7761 USD  new
      family    499.00  keeps   4.0753 USD  new
      Claim for yearly: Save 35% compared with 12 × monthly
      Claim for family: Save 58% compared with 4 × monthly

    Switzerland (CHF), premium at 120%
      monthly   5.50  keeps   5.2804 USD  new
      yearly   42.50  keeps  40.7560 USD  new
      family    9.50  keeps   9.1097 USD  new
      Claim for yearly: Save 35% compared with 12 × monthly
      Claim for family: Save 56% compared with 4 × monthly

    Countries: 0 unchanged, 2 with new prices, 0 with no prices

    """
  with_files(Files { setup }, () => {
    expect run_command("setup rates --out new") == CommandResult { stdout }
  })
}

test "a floor that holds a price up is named" {
  setup = SampleSetup {
    plans: [monthly.with_floor("1.5"), yearly.with_floor("34"), family.with_floor("3")],
    step: each(none, "5"),
    countries: [us.fixing("monthly", "4.49")],
  }

  stdout = """
    United States (USD)
      NO PRICES: within the tolerance, yearly can't save 30%
      At best, yearly at 40.49 saves 24% against 12 × monthly at 4.49
      monthly is fixed at 4.49
      yearly has a floor of 34.0000 USD

    Countries: 0 unchanged, 0 with new prices, 1 with no prices

    """
  with_files(Files { setup }, () => {
    ran = run_command("setup rates --out new")
    expect ran.exit_code == 1 and ran.stdout == stdout and read_file("new") is none
  })
}

test "fixed prices outrank the tolerance and the current list, and are saved unmarked" {
  setup = SampleSetup {
    countries: [
      us.fixing("monthly", "5.99"),
      japan.fixing("yearly", "7000"),
      germany.fixing("family", "5.99"),
    ],
  }

  stdout = """
    United States (USD)
      monthly   5.99  keeps   5.0900 USD  was 4.99, fixed
      yearly   39.99  keeps  33.9900 USD  unchanged
      family    8.99  keeps   7.6400 USD  unchanged
      Claim for yearly: Save 44% compared with 12 × monthly
      Claim for family: Save 62% compared with 4 × monthly
      Why monthly changed: the setup fixes it at 5.99

    Japan (JPY)
      monthly   880  keeps   4.5333 USD  was 800
      yearly   7000  keeps  36.0600 USD  was 6600, fixed
      family   1480  keeps   7.6200 USD  unchanged
      Claim for yearly: Save 33% compared with 12 × monthly
      Claim for family: Save 57% compared with 4 × monthly
      Why monthly changed: yearly at 7000 saves 27% against 12 × monthly at 800, short of the advertised 30%
      Why yearly changed: the setup fixes it at 7000

    Germany (EUR)
      monthly   5.49  keeps   4.4545 USD  new
      yearly   41.99  keeps  34.0909 USD  new
      family    5.99  keeps   4.8636 USD  new, fixed
      Claim for yearly: Save 36% compared with 12 × monthly
      Claim for family: Save 72% compared with 4 × monthly

    Countries: 0 unchanged, 3 with new prices, 0 with no prices

    """
  saved = """
    country,plan,currency,price,claims
    United States,monthly,USD,5.99,
    United States,yearly,USD,39.99,Save 44% compared with 12 × monthly
    United States,family,USD,8.99,Save 62% compared with 4 × monthly
    Japan,monthly,JPY,880,
    Japan,yearly,JPY,7000,Save 33% compared with 12 × monthly
    Japan,family,JPY,1480,Save 57% compared with 4 × monthly
    Germany,monthly,EUR,5.49,
    Germany,yearly,EUR,41.99,Save 36% compared with 12 × monthly
    Germany,family,EUR,5.99,Save 72% compared with 4 × monthly

    """
  with_files(Files { setup, list: list_of([us_rows, japan_rows]) }, () => {
    expect run_command("setup rates --current list --out new") == CommandResult { stdout }
    expect read_file("new") == saved
    expect run_command("setup rates --current new --out new").stdout
      .contains("Countries: 3 unchanged")
  })
}

test "a fixed price that's under its floor leaves its country without prices" {
  setup = SampleSetup {
    plans: [monthly.with_floor("1.5"), yearly, family],
    regions: [emerging, premium],
    countries: [us.fixing("monthly", "4.99"), india.in_region("emerging").fixing("monthly", "149")],
  }

  stdout = """
    United States (USD)
      monthly   4.99  keeps   4.2400 USD  unchanged, fixed
      yearly   39.99  keeps  33.9900 USD  unchanged
      family    8.99  keeps   7.6400 USD  unchanged
      Claim for yearly: Save 33% compared with 12 × monthly
      Claim for family: Save 54% compared with 4 × monthly

    India (INR), emerging at 40%
      NO PRICES: monthly is fixed at 149.00, which keeps 1.2168 USD, under the floor of 1.5000 USD

    Countries: 1 unchanged, 0 with new prices, 1 with no prices

    """
  with_files(Files { setup, list: list_of([us_rows]) }, () => {
    ran = run_command("setup rates --current list --out new")
    expect ran.exit_code == 1 and ran.stdout == stdout and read_file("new") is none
  })
}

test "a fixed price doesn't bend a saving" {
  setup = SampleSetup { countries: [us.fixing("monthly", "3.99")] }
  stdout = """
    United States (USD)
      NO PRICES: within the tolerance, yearly can't save 30%
      At best, yearly at 36.99 saves 22% against 12 × monthly at 3.99
      monthly is fixed at 3.99

    Countries: 0 unchanged, 0 with new prices, 1 with no prices

    """
  with_files(Files { setup }, () => {
    ran = run_command("setup rates --out new")
    expect ran.exit_code == 1 and ran.stdout == stdout and read_file("new") is none
  })
}

test "a fixed price needs a permitted ending" {
  setup = SampleSetup { countries: [india.fixing("monthly", "200")] }
  with_files(Files { setup }, () => {
    expect run_command("setup rates --out new") == refused(
      "setup: the fixed price of monthly in India: 200.00 doesn't have a permitted ending"
    )
    expect read_file("new") is none
  })
}
