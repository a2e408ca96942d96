import ./countries { Quote }
import ./fixtures { duty_free, fixing, three_plans, within_ten_percent }
import ./model { Case }

const unlisted: List<Price?> = [none, none, none]

test "each plan gets its nearest price when the savings allow" {
  policy = within_ten_percent(three_plans(5, 40, 9))
  expect best_ladder(policy, duty_free(1), unlisted) == [499, 3999, 899]
}

test "plans share the miss when their nearest prices would lose a saving" {
  // Rounded one at a time, these would be 4.99 and 46.99, which saves only 21%.
  policy = within_ten_percent(three_plans(5.2, 47, 9))
  expect best_ladder(policy, duty_free(1), unlisted) == [549, 4599, 899]
}

test "a band between two permitted prices is an obstacle" {
  policy = within_ten_percent(three_plans(1.25, 9, 2))
  expect best_ladder(policy, duty_free(1), unlisted) fails Obstacle {
    plan: 0,
    cause: :no_candidate([Quote { price: 99, .. }, Quote { price: 149, .. }]),
  }
}

test "a saving that the bands can't give is an obstacle" {
  policy = within_ten_percent(three_plans(5, 55, 9))
  expect best_ladder(policy, duty_free(1), unlisted) fails Obstacle {
    plan: 1,
    cause: :no_saving(_, 4999, 549, [Plan { savings: [], .. }]),
  }
}

test "only the price that has to change does" {
  policy = within_ten_percent(three_plans(5, 40, 9))
  expect best_ladder(policy, duty_free(1), [549, 2999, 849]) == [549, 3999, 849]
}

test "of two current prices that conflict, the earlier plan's stays" {
  policy = within_ten_percent(three_plans(5, 40, 9))
  expect best_ladder(policy, duty_free(1), [499, 4399, 899]) == [499, 3999, 899]
}

test "a current price goes if no ladder has it" {
  policy = within_ten_percent(three_plans(5.2, 47, 9))
  expect best_ladder(policy, duty_free(1), [499, 4499, 849]) == [549, 4499, 849]
}

test "a fixed price's miss doesn't let the others miss by as much" {
  // If it counted, monthly would take its nearest price of 9.99, and leave yearly at 83.49.
  policy = within_ten_percent(three_plans(10, 92, 18))
  expect best_ladder(policy, fixing([("family", 499)]), unlisted) == [1049, 8799, 499]
}

test "a fixed price outranks an earlier plan's current price" {
  policy = within_ten_percent(three_plans(5, 40, 9))
  expect best_ladder(policy, fixing([("yearly", 4599)]), [499, 3999, 899]) == [549, 4599, 899]
}

test "billions of candidates are no trouble" {
  policy = within_ten_percent(three_plans(5_000, 40_000, 9_000))
  expect best_ladder(policy, duty_free(1_000_000), unlisted).map(price => price / 100)
    == [5_000_000_000, 40_000_000_000, 9_000_000_000]
}

fn expect_same_as_model(case: Case, current: [Price?]) {
  match case.best(current) {
    some(best) => expect best_ladder(case.policy, case.country, current) == best
    none => expect best_ladder(case.policy, case.country, current) fails Obstacle { .. }
  }
}

test "the search agrees with trying every combination" (seed: u64, prices_seed: u64?) {
  for plan_count in 1..=6 {
    case = model.generate(seed, plan_count)
    current = if prices_seed is some(given) { case.current_prices(given) } else { case.no_prices() }
    expect_same_as_model(case, current)
  }
}

test "it agrees in a market that has its own terms" (seed: u64, prices_seed: u64?) {
  for plan_count in 1..=4 {
    case = model.generate_market(seed, plan_count)
    current = if prices_seed is some(given) { case.current_prices(given) } else { case.no_prices() }
    expect_same_as_model(case, current)
  }
}

// Few drawn cases have a worst miss that's both beyond the narrower side and worth sharing.
test "it agrees when one side of the tolerance is much narrower" {
  tolerance = each(Tolerance { below: 24, above: 6 }, Tolerance { below: 6, above: 24 })
  plan_count = each(2..=6)
  for seed in 0..50 {
    var case = model.generate(u64(seed), plan_count)
    case.policy.tolerance = tolerance
    expect_same_as_model(case, case.no_prices())
  }
}

test "the generated cases have both outcomes" {
  solved = List
    .filled_by(100, seed => model.generate(u64(seed)))
    .count(case => case.best(unlisted) is not none)
  expect 30 <= solved <= 90
}

test "cases with the most plans have both outcomes too" {
  solved = List
    .filled_by(100, seed => model.generate(u64(seed), 6))
    .count(case => case.best(case.no_prices()) is not none)
  expect 15 <= solved <= 90
}

test "the generated markets have raised levels, and fixed prices with both outcomes" {
  cases = List.filled_by(100, seed => model.generate_market(u64(seed)))
  fixed = cases.filter(case => not case.country.fixed.is_empty())
  expect 10 <= fixed.count(case => case.best(unlisted) is not none) <= fixed.size - 10
  expect cases.count(case => case.country.region is some(region) and region.level > region.asked)
    >= 10
}
