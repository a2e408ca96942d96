import ./fixtures { duty_free, three_plans, within_ten_percent }
import ./model
import ./plans { Keep }
import ./policy { Tolerance }
import ./proceeds { Rate, TenPlaces, Terms }
import ./savings { Saving }

fn at_rate(rate: Rate, current: [Price?]) -> List<Rung> {
  decide(within_ten_percent(three_plans(5, 40, 9)), duty_free(rate), current)
}

test "each country claims its own saving, rounded down" {
  rungs = at_rate(1, [none, none, none])
  expect rungs.flat_map(rung => rung.claims.map(shown => shown.percent)) == [33, 54]
  expect rungs.all(rung => rung.status is :added)
}

test "a plan with two savings shows each against its own plan" {
  both = [Saving { percent: 30, times: 12, versus: 2 }, Saving { percent: 50, times: 4, versus: 1 }]
  plans = three_plans(5, 40, 9) + [Plan { name: "family yearly", keep: 70, savings: both }]
  policy = within_ten_percent(plans)
  rungs = decide(policy, duty_free(1), [none, none, none, none])
  expect rungs[3].claims.map(shown => shown.wording(policy, step: 1))
    == ["Save 35% compared with 12 × family", "Save 56% compared with 4 × yearly"]
}

test "small swings in the rate change nothing" {
  rungs = at_rate(TenPlaces(each(91..=110)).div(100, :down), [499, 3999, 899])
  expect rungs.all(rung => rung.status is :unchanged)
}

test "a large swing moves prices to their targets, so they don't flap when it eases" {
  rungs = at_rate(1.12, [499, 3999, 899])
  expect rungs.map(rung => rung.quote.price) == [549, 4499, 999]
  expect rungs.all(rung => rung.status is :changed(_, [:keeps_too_little(_)]))
  expect at_rate(1.1, [549, 4499, 999]).all(rung => rung.status is :unchanged)
}

test "a price can change for another plan's saving" {
  rungs = decide(within_ten_percent(three_plans(5.2, 47, 9)), duty_free(1), [499, none, 899])
  expect rungs[0].status is :changed(Quote { price: 499, .. }, [:saves_too_little(_)])
}

test "only savings put plans in order" {
  policy = Policy {
    ..within_ten_percent(three_plans(5, 40, 6)),
    tolerance: Tolerance { below: 20, above: 20 },
  }

  expect decide(policy, duty_free(1), [599, 3999, 499]).all(rung => rung.status is :unchanged)
}

test "every change has a reason, and deciding again changes nothing" (seed: u64, prices_seed: u64) {
  case = each(model.generate(seed), model.generate_market(seed))
  current = case.current_prices(prices_seed)
  best = case.best(current) else return
  rungs = decide(case.policy, case.country, current)
  expect rungs.map(rung => rung.quote.price) == best
  for at, rung in rungs {
    match rung.status {
      :added => expect current[at] is none
      :unchanged => expect current[at] == best[at]
      :changed(from, reasons) => expect current[at] == from.price and not reasons.is_empty()
    }
  }

  again = decide(case.policy, case.country, best.map(price => some(price)))
  expect again.all(rung => rung.status is :unchanged)
}

// Extreme fees and rates make long runs of prices that all keep the same amount.
test "any terms give a decision or an obstacle" (
  terms: Terms,
  tolerance: Tolerance,
  keep: Keep,
  current: [Price?; 3],
) {
  set_time_limit(120s)
  policy = Policy { ..within_ten_percent(three_plans(keep, keep, keep)), tolerance }
  rungs = decide(policy, Country { ..duty_free(1), terms }, current) catch _ { return }
  expect rungs.all(rung => rung.claims.all(shown => shown.percent >= shown.advertised.percent))
}
