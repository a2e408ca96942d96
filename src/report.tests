import ./fixtures { duty_free, fixing, three_plans, within_ten_percent }
import ./model { Case }
import ./plans { Keep, Plans }
import ./policy { Tolerance }
import ./savings { Saving }

fn report_on(
  plans: Plans,
  current: [Price?] = [none, none, none],
  country: Country = duty_free(1),
) -> Text {
  policy = within_ten_percent(plans)
  Section { policy, step: 1, country }.write(Verdict.of(policy, country, current))
}

test "a section has the prices, the claims and the reasons" {
  expect report_on(three_plans(5, 40, 9), [499, 4500, none]).trim() == """
    Freeport (EUR)
      monthly   4.99  keeps   4.9900 USD  unchanged
      yearly   39.99  keeps  39.9900 USD  was 45.00
      family    8.99  keeps   8.9900 USD  new
      Claim for yearly: Save 33% compared with 12 × monthly
      Claim for family: Save 54% compared with 4 × monthly
      Why yearly changed: 45.00 doesn't have a permitted ending
      Why yearly changed: 45.00 keeps 45.0000 USD, over the maximum of 44.0000 USD
    """
}

test "lining up the columns keeps every cell, in its own row" (prices: List<(Price, Price)>) {
  name = each("monthly", "年額")
  rows = prices.map(
    ((now, was)) => ["{name}{was}", "{now}", "keeps", "{was}", "new"].map(cell => "{cell}")
  )
  expect in_columns(rows).map(line => line.words().map(word => "{word}")) == rows
}

test "the other reasons are explained" {
  expect report_on(three_plans(5, 40, 9), [449, 3699, 899])
    .contains("Why monthly changed: 4.49 keeps 4.4900 USD, under the minimum of 4.5000 USD\n")
  expect report_on(three_plans(5, 40, 9), [499, 4199, 899])
    .contains("41.99 saves 29% against 12 × monthly at 4.99, short of the advertised 30%\n")
}

test "a band that holds no price is shown with its neighbors" {
  expect report_on(three_plans(1.25, 9, 2)).trim() == """
    Freeport (EUR)
      NO PRICES: no permitted price for monthly keeps 1.1250 USD to 1.3750 USD
      0.99 would keep 0.9900 USD
      1.49 would keep 1.4900 USD
    """
}

test "a floor takes the minimum's place in NO PRICES, if it's higher" {
  expect report_on([Plan { name: "monthly", keep: 1.05, floor: 1 }], [99]).trim() == """
    Freeport (EUR)
      NO PRICES: no permitted price for monthly keeps 1.0000 USD to 1.1550 USD
      0.99 would keep 0.9900 USD
      1.49 would keep 1.4900 USD
    """
  expect report_on([Plan { name: "monthly", keep: 1.25, floor: 1 }], [99])
    .contains("keeps 1.1250 USD to 1.3750 USD")
}

test "a saving that's out of reach is shown with the best that's possible" {
  expect report_on(three_plans(5, 55, 9)).trim() == """
    Freeport (EUR)
      NO PRICES: within the tolerance, yearly can't save 30%
      At best, yearly at 49.99 saves 24% against 12 × monthly at 5.49
    """
  expect report_on(three_plans(5, 90, 9)).contains("yearly at 81.49 saves nothing against")
}

test "a saving that's only out of reach because of another is shown with it" {
  // Yearly could be 56.99, which would let family save 30%, but for its own saving.
  family = Plan { name: "family", keep: 88, savings: [Saving { percent: 25, times: 2, versus: 1 }] }

  expect report_on(three_plans(5.5, 52, 9)[..2] + [family]).trim() == """
    Freeport (EUR)
      NO PRICES: within the tolerance, family can't save 25% while yearly saves 30% against 12 × monthly
      At best, family at 79.49 saves 20% against 2 × yearly at 49.99
    """
}

test "a saving that's out of reach by itself is shown alone, at its own best" {
  family = Plan {
    name: "family",
    keep: 110,
    savings: [Saving { percent: 25, times: 2, versus: 1 }],
  }

  expect report_on(three_plans(5.5, 52, 9)[..2] + [family]).trim() == """
    Freeport (EUR)
      NO PRICES: within the tolerance, family can't save 25%
      At best, family at 99.49 saves 12% against 2 × yearly at 56.99
    """
}

test "a longer chain of savings is shown in full" {
  plans = three_plans(5.5, 52, 9)[..2] + [
    Plan { name: "family", keep: 80, savings: [Saving { percent: 25, times: 2, versus: 1 }] },
    Plan { name: "team", keep: 155, savings: [Saving { percent: 10, times: 2, versus: 2 }] },
  ]
  expect report_on(plans, [none, none, none, none]).contains(
    "team can't save 10% while yearly saves 30% against 12 × monthly"
      + " and family saves 25% against 2 × yearly\n"
  )
}

test "a fixed price is the only reason for a change, whatever else was wrong" {
  plans: Plans = [Plan { name: "monthly", keep: 5, floor: 1.99 }]
  expect report_on(plans, [100], fixing([("monthly", 199)])).trim() == """
    Freeport (EUR)
      monthly  1.99  keeps  1.9900 USD  was 1.00, fixed
      Why monthly changed: the setup fixes it at 1.99
    """
}

test "a fixed price that's on sale doesn't stay once it's under its floor" {
  plans: Plans = [Plan { name: "monthly", keep: 5, floor: 1.9901 }]
  expect report_on(plans, [199], fixing([("monthly", 199)])).trim() == """
    Freeport (EUR)
      NO PRICES: monthly is fixed at 1.99, which keeps 1.9900 USD, under the floor of 1.9901 USD
    """
}

test "of two plans with no possible price, the earlier is reported" {
  (tip, monthly) = (Plan { name: "tip", keep: 1.25 }, Plan { name: "monthly", keep: 5, floor: 2 })
  country = fixing([("monthly", 199)])
  expect report_on([tip, monthly], [none, none], country).contains("no permitted price for tip")
  expect report_on([monthly, tip], [none, none], country).contains("NO PRICES: monthly is fixed")
}

test "a saving that's out of reach is followed by every fixed price, in the plans' order" {
  country = fixing([("family", 499), ("monthly", 399)])
  expect report_on(three_plans(5, 40, 9), country: country).trim() == """
    Freeport (EUR)
      NO PRICES: within the tolerance, yearly can't save 30%
      At best, yearly at 36.49 saves 23% against 12 × monthly at 3.99
      monthly is fixed at 3.99
      family is fixed at 4.99
    """
}

// Yearly can't give its saving. The tolerance's minimums are 4.5, 49.5 and 8.1.
fn with_floors(floors: [Keep?]) -> Plans {
  var plans = three_plans(5, 55, 9)
  for at, floor in floors { plans[at].floor = floor }
  plans
}

test "after the fixed prices come the other plans' floors, in the plans' order" {
  expect report_on(with_floors([5, 52.5, 9]), country: fixing([("family", 999)])).trim() == """
    Freeport (EUR)
      NO PRICES: within the tolerance, yearly can't save 30%
      At best, yearly at 52.99 saves 19% against 12 × monthly at 5.49
      family is fixed at 9.99
      monthly has a floor of 5.0000 USD
      yearly has a floor of 52.5000 USD
    """
}

test "a floor is only named if it's above the tolerance's minimum" {
  expect not report_on(with_floors([1, 49.5, none])).contains("floor")
  expect report_on(with_floors([1, 49.5001, none]))
    .ends_with("at 5.49\n  yearly has a floor of 49.5001 USD\n\n")
}

test "it's the country's own minimum that a floor has to be above" {
  wider = Region { name: "a", asked: 100, level: 100, tolerance: Tolerance { below: 20, above: 5 } }
  expect report_on(with_floors([1, 49.5, none]), country: Country { ..duty_free(1), region: wider })
    .ends_with("at 4.99\n  yearly has a floor of 49.5000 USD\n\n")

  richer = Region { name: "b", asked: 120, level: 120, tolerance: none }
  expect report_on(with_floors([5, 55, 9]), country: Country { ..duty_free(1), region: richer })
    .ends_with("against 12 × monthly at 6.49\n\n")
}

// A saving, and the name of the plan that advertises it.
data Advertised { plan: Text, saving: Saving }

fn Case.can_give(self, wanted: [Advertised]) -> Bool {
  plans = @policy.plans.map(plan => Plan {
    ..plan,
    savings: wanted.filter(one => one.plan == plan.name).map(one => one.saving),
  })

  Case { ..self, policy: Policy { ..@policy, plans } }.best([none, none, none]) is not none
}

fn Advertised.is_named_in(self, line: Str) -> Bool {
  ["can't save", "saves"].any(verb => line.contains(" {@plan} {verb} {@saving.percent}%"))
}

test "the savings that NO PRICES names can't all be given, and any fewer can" (seed: u64) {
  case = model.generate(seed)
  Case { policy, country, .. } = case
  verdict = Verdict.of(policy, country, [none, none, none])
  if verdict is :priced(_) { return }

  section = Section { policy, step: 1, country }.write(verdict)
  named = policy.plans
    .flat_map(plan => plan.savings.map(saving => Advertised { plan: plan.name, saving }))
    .filter(one => one.is_named_in(section.lines()[1]))
  expect not case.can_give(named)
  for dropped in named { expect case.can_give(named.filter(one => one != dropped)) }
}
