// Words each country's verdict for the developer to read.
part report_spec

import unicode
import ./claims { ClaimStep }
import ./constraints { Breach, Shortfall }
import ./countries { Country, Quote }
import ./decision { Rung, Status }
import ./money { Price }
import ./obstacles { Obstacle }
import ./outcome { Outcome }
import ./plans { Plan }
import ./policy { Policy }
import ./proceeds { Kept }
import ./regions { Region }
import ./verdict { Verdict }

pub fn write(outcome: Outcome) -> Text {
  claim shows(result, outcome)

  Outcome { policy, step, countries, verdicts } = outcome
  sections = List.filled_by(
    countries.size,
    at => Section { policy, step, country: countries[at] }.write(verdicts[at]),
  )
  sections.join("") + summary(verdicts)
}

// One country's part of the report.
data Section { policy: read Policy, step: ClaimStep, country: read Country }

fn Section.write(self, verdict: Verdict) -> Text {
  claim @shows(result, verdict)

  match verdict {
    :priced(rungs) => @priced(rungs)
    :unpriced(obstacle) => @unpriced(obstacle)
  }
}

fn Section.priced(self, rungs: [Rung]) -> Text {
  require rungs.size == @policy.plans.size

  claim @shows(result, :priced(rungs))

  rows = List.filled_by(rungs.size, at => @cells(@policy.plans[at], rungs[at]))
  notes = @claims(rungs) + @changes(rungs)
  @under_heading(in_columns(rows) + notes)
}

fn Section.cells(self, plan: Plan, rung: Rung) -> List<Text> {
  claim @is_row_of(result, plan, rung)

  label = @label(rung.status) + if @country.fixes(plan) { ", fixed" } else { "" }
  [plan.name, @local(rung.quote.price), "keeps", @home(rung.quote.kept), label]
}

fn in_columns(rows: [List<Text>]) -> List<Text> {
  unicode.format_table(rows, [:left, :right, :left, :right]).lines().map(line => "{line}")
}

fn Section.claims(self, rungs: [Rung]) -> List<Text> {
  claim result == @claim_words(rungs)

  var lines = List<Text>()
  for at, rung in rungs {
    name = @policy.plans[at].name
    lines += rung.claims.map(shown => "Claim for {name}: {shown.wording(@policy, @step)}")
  }

  lines
}

fn Section.changes(self, rungs: [Rung]) -> List<Text> {
  claim result == @change_words(rungs)

  var lines = List<Text>()
  for at, rung in rungs {
    invariant lines == range_list(0, at).flat_map(done => @why_words(done, rungs[done].status))

    :changed(from, reasons) = rung.status else continue
    name = @policy.plans[at].name
    lines += reasons.map(reason => "Why {name} changed: {@explain(reason, from)}")
  }

  lines
}

fn Section.unpriced(self, obstacle: Obstacle) -> Text {
  claim @shows(result, :unpriced(obstacle))

  (problem, details) = @describe(obstacle)
  @under_heading(["NO PRICES: {problem}"] + details)
}

// Returns what's wrong, and the lines that go under that.
fn Section.describe(self, obstacle: Obstacle) -> (Text, List<Text>) {
  plan = @policy.plans[obstacle.plan]
  match obstacle.cause {
    :no_candidate(neighbors) => {
      band = @country.band(@policy, plan)
      wanted = "{@home(band.least)} to {@home(band.most)}"
      nearest = neighbors.map(quote => "{@local(quote.price)} would keep {@home(quote.kept)}")
      ("no permitted price for {plan.name} keeps {wanted}", nearest)
    }
    :fixed_under_floor(Quote { price, kept }, floor) => {
      loss = "keeps {@home(kept)}, under the floor of {@home(floor.units)}"
      ("{@fixed_at(plan, price)}, which {loss}", [])
    }
    :no_saving(saving, lowest, highest, earlier) => {
      best = Shortfall { plan: obstacle.plan, saving, price: lowest, versus_price: highest }
      (
        "within the tolerance, {plan.name} can't save {saving.percent}%{provisos(earlier)}",
        ["At best, {@comparison(best)}"] + @fixed_prices() + @binding_floors(),
      )
    }
  }
}

fn Section.fixed_prices(self) -> List<Text> {
  @policy.plans.filter_map(plan => @fixed_at(plan, try @country.fixed.get(plan.name)))
}

fn Section.fixed_at(self, plan: Plan, price: Price) -> Text {
  "{plan.name} is fixed at {@local(price)}"
}

// A wider tolerance wouldn't lower these plans' prices.
fn Section.binding_floors(self) -> List<Text> {
  @policy.plans.filter_map(plan => {
    if @country.fixes(plan) { return none }
    floor = try @country.binding_floor(@policy, plan)
    "{plan.name} has a floor of {@home(floor.units)}"
  })
}

// Words the savings of these plans as the end of a sentence, which is empty if they have none.
fn provisos(plans: [Plan]) -> Text {
  clauses = plans.flat_map(plan => plan.savings.map(saving => {
    "{plan.name} saves {saving.percent}% against {saving.times} × {plans[saving.versus].name}"
  }))

  if clauses.is_empty() { "" } else { " while {clauses.join(" and ")}" }
}

fn Section.under_heading(self, lines: [Text]) -> Text {
  claim result == @heading_words() + lines.join("\n  ") + "\n\n"
  claim if lines.first() is some(first) { result.starts_with(@heading_words() + first) }

  proof join_starts_with_first(lines, "\n  ")
  "{@heading()}\n  {lines.join("\n  ")}\n\n"
}

fn Section.heading(self) -> Text {
  claim @heading_words() == result.bytes + "\n  "

  title = "{@country.name} ({@country.currency.code})"
  region = @country.region else return title
  raised: Text = if region.level > region.asked { " (raised from {region.asked}%)" } else { "" }
  "{title}, {region.name} at {region.level}%{raised}"
}

fn Section.label(self, status: Status) -> Text {
  match status {
    :added => "new"
    :unchanged => "unchanged"
    :changed(from, _) => "was {@local(from.price)}"
  }
}

fn Section.explain(self, breach: Breach, from: Quote) -> Text {
  claim result == @reason_words(breach, from)

  Quote { price, kept } = from
  keeps = "{@local(price)} keeps {@home(kept)}"
  match breach {
    :ending => "{@local(price)} doesn't have a permitted ending"
    :fixed_at(fixed) => "the setup fixes it at {@local(fixed)}"
    :under_floor(floor) => "{keeps}, under the floor of {@home(floor.units)}"
    :keeps_too_little(least) => "{keeps}, under the minimum of {@home(least)}"
    :keeps_too_much(most) => "{keeps}, over the maximum of {@home(most)}"
    :saves_too_little(short) =>
      "{@comparison(short)}, short of the advertised {short.saving.percent}%"
  }
}

fn Section.comparison(self, short: Shortfall) -> Text {
  claim result == @comparison_words(short)

  Shortfall { plan, saving, price, versus_price } = short
  percent = saving.real_percent(price, versus_price)
  saved: Text = if percent < 0 { "nothing" } else { "{percent}%" }
  versus = "{saving.times} × {@policy.plans[saving.versus].name} at {@local(versus_price)}"
  "{@policy.plans[plan].name} at {@local(price)} saves {saved} against {versus}"
}

fn Section.local(self, price: Price) -> Text { @country.currency.write(price) }

fn Section.home(self, kept: Kept) -> Text {
  claim result == @kept_words(kept)

  "{kept / 10_000}.{Int(kept % 10_000).zero_pad(4)} {@policy.home.code}"
}

fn summary(verdicts: [Verdict]) -> Text {
  claim result == summary_words(verdicts)

  unpriced = verdicts.count(verdict => verdict is :unpriced(_))
  unchanged = verdicts.count(
    verdict => verdict is :priced(rungs) and rungs.all(rung => rung.status is :unchanged)
  )
  repriced = verdicts.size - unchanged - unpriced
  "Countries: {unchanged} unchanged, {repriced} with new prices, {unpriced} with no prices\n"
}
