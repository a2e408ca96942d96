// Words each country's outcome for the developer to read.
import unicode
import ./constraints { Breach }
import ./countries { Country }
import ./decision { Rung, Status }
import ./money { Price }
import ./policy { Policy }
import ./proceeds { Kept }
import ./savings { Saving }
import ./search { Obstacle }
import ./verdict { Verdict }

pub fn write(policy: Policy, countries: [Country], verdicts: [Verdict]) -> Text {
  var text = ""
  for at, country in countries { text.add(Section { policy, country }.write(verdicts[at])) }
  text + summary(verdicts)
}

// One country's part of the report.
data Section { policy: read Policy, country: read Country }

fn Section.write(self, verdict: Verdict) -> Text {
  match verdict {
    :priced(rungs) => @priced(rungs)
    :unpriced(obstacle) => @unpriced(obstacle)
  }
}

fn Section.priced(self, rungs: [Rung]) -> Text {
  var rows = List<List<Text>>(), claims = List<Text>(), changes = List<Text>()
  for at, rung in rungs {
    name = @policy.plans[at].name
    rows.push([
      name,
      @local(rung.quote.price),
      "keeps",
      @home(rung.quote.kept),
      @label(rung.status),
    ])
    for shown in rung.claims { claims.push("Claim for {name}: {shown.wording(@policy)}") }
    if rung.status is :changed(from, reasons) {
      for reason in reasons {
        changes.push("Why {name} changed: {@explain(reason, from.price, from.kept)}")
      }
    }
  }

  prices = unicode.format_table(rows, [:left, :right, :left, :right])
  @under_heading(prices.lines().map(line => "{line}") + claims + changes)
}

fn Section.unpriced(self, obstacle: Obstacle) -> Text {
  plan = @policy.plans[obstacle.plan]
  match obstacle.cause {
    :no_candidate(neighbors) => {
      band = @policy.tolerance.band(plan.target)
      wanted = "{@home(band.least)} to {@home(band.most)}"
      nearest = neighbors.map(quote => "{@local(quote.price)} would keep {@home(quote.kept)}")
      @under_heading(["NO PRICES: no permitted price for {plan.name} keeps {wanted}"] + nearest)
    }
    :no_saving(saving, lowest, highest) => @under_heading([
      "NO PRICES: within the tolerance, {plan.name} can't save {saving.percent}%",
      "At best, {@comparison(obstacle.plan, saving, lowest, highest)}",
    ])
  }
}

fn Section.under_heading(self, lines: [Text]) -> Text {
  "{@country.name} ({@country.currency.code})\n  {lines.join("\n  ")}\n\n"
}

fn Section.label(self, status: Status) -> Text {
  match status {
    :added => "new"
    :unchanged => "unchanged"
    :changed(from, _) => "was {@local(from.price)}"
  }
}

fn Section.explain(self, breach: Breach, price: Price, kept: Kept) -> Text {
  keeps = "{@local(price)} keeps {@home(kept)}"
  match breach {
    :ending => "{@local(price)} doesn't have a permitted ending"
    :keeps_too_little(least) => "{keeps}, under the minimum of {@home(least)}"
    :keeps_too_much(most) => "{keeps}, over the maximum of {@home(most)}"
    :saves_too_little(short) => {
      real = @comparison(short.plan, short.saving, short.price, short.versus_price)
      "{real}, short of the advertised {short.saving.percent}%"
    }
  }
}

fn Section.comparison(self, plan: Size, saving: Saving, price: Price, versus_price: Price) -> Text {
  percent = saving.real_percent(price, versus_price)
  saved: Text = if percent < 0 { "nothing" } else { "{percent}%" }
  versus = "{saving.times} × {@policy.plans[saving.versus].name} at {@local(versus_price)}"
  "{@policy.plans[plan].name} at {@local(price)} saves {saved} against {versus}"
}

fn Section.local(self, price: Price) -> Text { @country.currency.write(price) }

fn Section.home(self, kept: Kept) -> Text {
  "{kept / 10_000}.{Int(kept % 10_000).zero_pad(4)} {@policy.home.code}"
}

fn summary(verdicts: [Verdict]) -> Text {
  unpriced = verdicts.count(verdict => verdict is :unpriced(_))
  unchanged = verdicts.count(
    verdict => verdict is :priced(rungs) and rungs.all(rung => rung.status is :unchanged)
  )
  repriced = verdicts.size - unchanged - unpriced
  "Countries: {unchanged} unchanged, {repriced} with new prices, {unpriced} with no prices\n"
}
