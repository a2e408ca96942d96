// ladders SETUP RATES [--current FILE] [--out FILE]
import cli
import io
import system
import ./claims { ClaimStep }
import ./countries { Country }
import ./current_list { Current }
import ./input { Invalid }
import ./outcome { Outcome }
import ./policy { Policy }
import ./price_list
import ./rates
import ./replacing
import ./report
import ./setup
import ./verdict { Verdict }

// Chooses local prices for an app's plans.
data Options {
  setup: cli.File,     // the plans, constraints and countries, as JSON
  rates: cli.File,     // the exchange rates, as CSV
  current: cli.File?,  // the price list that is on sale now, as CSV
  out: cli.File?,      // save the new price list here, which may be over the current one
}

Options is cli.Cli {
  setup as "SETUP", rates as "RATES", current as "--current FILE", out as "--out FILE"
}

// All that's ever saved is a whole price list, with the right verdicts for her files.
claim never uses files except [files.read, io.save]
claim never uses io.save except [run]

claim before io.save(_, text, _) {
  last read_inputs returned inputs
    and last decide_all returned outcome
    and is_right(inputs, outcome)
    and price_list.lists(text, outcome)
}

const exit_unpriced: u8 = 1
const exit_bad_input: u8 = 2
const exit_output_lost: u8 = 3

data Failure { exit_code: u8, message: Text }

fn bad_input(take message: Text) -> Failure { Failure { exit_code: exit_bad_input, message } }

fn load<T: Owned>(file: cli.File, parse: fn(Str) -> T fails Invalid) -> T {
  text = io.read_text(file.path()) catch e { fail bad_input("{e.unquoted()}") }
  parse(text) catch e { fail bad_input("{file}: {e.message}") }
}

data Inputs { policy: Policy, step: ClaimStep, countries: List<Country>, current: Current }

fn read_inputs(options: Options) -> Inputs {
  // The plans, the step and the countries are those of her setup.
  claim if succeeds {
    last setup.read returned given
      and identical(result.policy, given.policy)
      and result.step == given.claim_step()
      and given.has_countries(result.countries)
      and any io.read_text(path, _) returned text {
        path == options.setup.path() and given.is_from(text)
      }
  }

  // The current prices are those in her file, and without one there are none.
  claim if succeeds {
    if options.current is some(file) {
      any io.read_text(path, _) returned text {
        path == file.path() and result.current.is_from(text, result.countries)
      }
    } else {
      result.current.is_empty()
    }
  }

  given = load(options.setup, text => setup.read(text))
  todays_rates =
    load(options.rates, text => rates.read(text, given.policy.home, given.currency_codes()))
  countries = given.countries(todays_rates) catch e {
    fail bad_input("{options.setup}: {e.message}")
  }

  current = match options.current {
    some(file) => load(file, text => Current.read(text, given.policy.plans, countries))
    none => Current.empty()
  }

  Inputs { policy: given.policy, step: given.claim_step(), countries, current }
}

// Whether an outcome is for these inputs, and has a right verdict for each country in turn, given
// its own current prices.
spec fn is_right(inputs: Inputs, outcome: Outcome) -> Bool {
  Inputs { policy, step, countries, current } = inputs
  identical(outcome.policy, policy)
    and outcome.step == step
    and identical(outcome.countries, countries[..])
    and every at, country in countries {
      outcome.verdicts[at].is_right(policy, country, current.prices_of(country, policy.plans))
    }
}

fn decide_all(inputs: Inputs) -> Outcome {
  claim is_right(inputs, result)

  Inputs { policy, countries, current, .. } = inputs
  verdicts =
    countries.map(country => Verdict.of(policy, country, current.prices_in(country, policy.plans)))
  prove every at, country in countries {
    verdicts[at].is_right(policy, country, current.prices_of(country, policy.plans))
  }

  Outcome(policy, inputs.step, countries, verdicts)
}

fn is_same_file(first: cli.File, second: cli.File) -> Bool {
  io.is_same_file(first.path(), second.path()) catch e { fail bad_input("{e.unquoted()}") }
}

fn refuse_to_overwrite_inputs(options: Options) {
  out = options.out else return
  for file in [options.setup, options.rates] {
    if is_same_file(out, file) { fail bad_input("--out would overwrite {file}") }
  }
}

fn refuse_to_lose_contents(options: Options) {
  out = options.out else return
  found = io.stat(out.path()) catch e { fail bad_input("{e.unquoted()}") }
  some(io.Stat { kind: :file, size, .. }) = found else return
  if size == 0 { return }

  if options.current is none {
    fail bad_input(
      "--out would overwrite {out}: give it as --current, or delete it to start afresh"
    )
  }

  loss = load(out, text => replacing.loss_if_replaced(text)) else return
  harm = match loss {
    :whole_file => "overwrite {out}, which isn't a price list"
    :column(name) => "drop column {name} from {out}"
  }

  fail bad_input("--out would {harm}: save under another name")
}

fn publish(outcome: Outcome, out: Path?) {
  // The current list is never replaced by one that lacks a country, or before the reasons for its
  // changes, which a second run couldn't give, have been printed.
  claim if outcome.verdicts.any(verdict => verdict is :unpriced(_)) { io.save never called }
  claim before io.save(_, _, _) { io.write_stdout returned _ }

  // Nothing else keeps her from her list.
  claim fails
    == (outcome.verdicts.any(verdict => verdict is :unpriced(_))
      or io.write_stdout failed _
      or io.save failed _)

  io.write_stdout(report.write(outcome)) catch e {
    fail Failure { exit_code: exit_output_lost, message: "the report is incomplete: {e}" }
  }

  list = price_list.write(outcome) else {
    unpriced = outcome.verdicts.count(verdict => verdict is :unpriced(_))
    message =
      "{unpriced.with_noun("country", "countries")} can't be priced, so there's no price list"
    fail Failure { exit_code: exit_unpriced, message }
  }

  path = out else return
  io.save(path, list) catch e {
    fail Failure { exit_code: exit_output_lost, message: "can't save {e.unquoted()}" }
  }
}

spec fn has_contents(found: io.Stat?) -> Bool {
  found is some(stat) and stat.kind is :file and stat.size > 0
}

fn run(options: Options) {
  // It prints one report, of the same verdicts as the list's.
  claim read_inputs.calls.size <= 1 and decide_all.calls.size <= 1
  claim io.write_stdout.calls.size <= 1
  claim never uses Stdout except [io.write_stdout]
  claim before io.write_stdout(text) {
    last read_inputs returned inputs
      and last decide_all returned outcome
      and is_right(inputs, outcome)
      and report.shows(text, outcome)
  }

  // Success means that the report was printed, and that the list was saved where she asked.
  claim if succeeds {
    io.write_stdout returned _ and (options.out is none or io.save returned _)
  }

  claim before io.save(path, _, _) { options.out is some(file) and path == file.path() }

  // Without a current list, it never saves over a file that has anything in it.
  claim before io.save(path, _, _) {
    last io.stat(path) returned found and if has_contents(found) { options.current is not none }
  }

  // With one, such a file has to be a price list, with nothing in columns of her own.
  claim before io.save(path, _, _) {
    if last io.stat(path) returned found and has_contents(found) {
      last io.read_text(path, _) returned text
        and replacing.has_four_headings(text)
        and replacing.has_no_own_text(text)
    }
  }

  refuse_to_overwrite_inputs(options)
  inputs = read_inputs(options)
  outcome = decide_all(inputs)

  // This comes after the search, so that it sees a file that was saved in the meantime. It can't
  // come after the report, which may be going to the same place, as with --out /dev/stdout.
  refuse_to_lose_contents(options)
  publish(outcome, options.out?.path())
}

fn main() -> u8 {
  options = cli.read<Options>("ladders", reject_repeats: true) catch e { return cli.report(e) }
  run(options) catch e {
    return io.report(e.exit_code, "ladders: {system.unquoted_line(e.message)}")
  }

  0
}
