// What --out saves, and what happens when it can't. replacing.tests has the files that it spares.
import server/scenarios { CommandResult, check_all_or_nothing, read_file, run_command, write_file }
import ../main { Files, first_list, first_report, first_run, update, with_files }
import ../samples { SampleCountry, SampleSetup, brazil, monthly, plan, two_countries }

with scenarios

test "the price list is saved, and is stable as the next run's current one" {
  with_files(first_run, () => {
    expect run_command("setup rates --out list") == CommandResult { stdout: first_report }
    expect read_file("list") == first_list
    write_file("rates", "currency,rate\nJPY,156\n")
    expect run_command(update).exit_code == 0 and read_file("list") == first_list
  })
}

test "awkward names survive the round trip" {
  name = each("Korea, Republic of", "=1+1", "'=1", `Côte d'"Ivoire"`)
  var setup = two_countries
  setup.countries[1].name = name
  with_files(Files { setup }, () => {
    expect run_command("setup rates --out list").exit_code == 0
    expect run_command(update).stdout.contains("Countries: 2 unchanged")
  })
}

test "a list with quotes and a formula's sign in its names is saved again unchanged" {
  setup = SampleSetup {
    plans: [monthly, plan("+Pro", "7.65").saving(50, 4, "monthly")],
    countries: [SampleCountry { ..brazil, name: `Brazil, "South"` }],
  }

  first = """
    Brazil, "South" (BRL)
      monthly  26.90  keeps  4.1944 USD  new
      +Pro     48.90  keeps  7.6256 USD  new
      Claim for +Pro: Save 54% compared with 4 × monthly

    Countries: 0 unchanged, 1 with new prices, 0 with no prices

    """
  second = """
    Brazil, "South" (BRL)
      monthly  26.90  keeps  4.0821 USD  unchanged
      +Pro     48.90  keeps  7.4214 USD  unchanged
      Claim for +Pro: Save 54% compared with 4 × monthly

    Countries: 1 unchanged, 0 with new prices, 0 with no prices

    """
  with_files(Files { setup, rates: "BRL,5.45" }, () => {
    expect run_command("setup rates --out list") == CommandResult { stdout: first }
    saved = read_file("list")
    write_file("rates", "currency,rate\nBRL,5.6\n")
    expect run_command(update) == CommandResult { stdout: second } and read_file("list") == saved
  })
}

test "the list is left alone if a country can't be priced" {
  setup = two_countries.with_endings("USD", `["9.99"]`)
  with_files(Files { setup, list: first_list }, () => {
    expect run_command(update).exit_code == 1 and read_file("list") == first_list
  })
}

test "a list that can't be saved is reported" {
  with_files(first_run, () => {
    expect run_command("setup rates --out absent/list").exit_code == 3
  })
}

test "whatever fails, the list is the old one or the new one" {
  set_time_limit(120s)
  with_files(Files { setup: two_countries, rates: "JPY,190", list: first_list }, () => {
    check_all_or_nothing(update)
  })
}
