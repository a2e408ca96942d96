// What --out saves, and what happens when it can't. replacing.tests has the files that it spares.
import server/scenarios { CommandResult, check_all_or_nothing, read_file, run_command, write_file }
import ../main { Files, first_list, first_report, first_run, update, with_files }
import ../samples { two_countries }

with scenarios

test "the price list is saved, and is stable as the next run's current one" {
  with_files(first_run, () => {
    expect run_command("setup rates --out list") == CommandResult { stdout: first_report }
    expect read_file("list") == first_list
    write_file("rates", "currency,rate\nJPY,156\n")
    expect run_command(update).exit_code == 0 and read_file("list") == first_list
  })
}

test "awkward names survive the round trip" {
  name = each("Korea, Republic of", "=1+1", "'=1", `Côte d'"Ivoire"`)
  var setup = two_countries
  setup.countries[1].name = name
  with_files(Files { setup }, () => {
    expect run_command("setup rates --out list").exit_code == 0
    expect run_command(update).stdout.contains("Countries: 2 unchanged")
  })
}

test "the list is left alone if a country can't be priced" {
  setup = two_countries.with_endings("USD", `["9.99"]`)
  with_files(Files { setup, list: first_list }, () => {
    expect run_command(update).exit_code == 1 and read_file("list") == first_list
  })
}

test "a list that can't be saved is reported" {
  with_files(first_run, () => {
    expect run_command("setup rates --out absent/list").exit_code == 3
  })
}

test "whatever fails, the list is the old one or the new one" {
  set_time_limit(120s)
  with_files(Files { setup: two_countries, rates: "JPY,190", list: first_list }, () => {
    check_all_or_nothing(update)
  })
}
