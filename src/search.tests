import ./fixtures { duty_free, three_plans, within_ten_percent }
import ./model

test "each plan gets its nearest price when the savings allow" {
  policy = within_ten_percent(three_plans(5, 40, 9))
  expect best_ladder(policy, duty_free(1)) == [499, 3999, 899]
}

test "plans share the miss when their nearest prices would lose a saving" {
  // Rounded one at a time, these would be 4.99 and 46.99, which saves only 21%.
  policy = within_ten_percent(three_plans(5.2, 47, 9))
  expect best_ladder(policy, duty_free(1)) == [549, 4599, 899]
}

test "a band between two permitted prices is an obstacle" {
  policy = within_ten_percent(three_plans(1.25, 9, 2))
  expect best_ladder(policy, duty_free(1)) fails Obstacle {
    plan: 0,
    cause: :no_candidate([Quote { price: 99, .. }, Quote { price: 149, .. }]),
  }
}

test "a saving that the bands can't give is an obstacle" {
  policy = within_ten_percent(three_plans(5, 55, 9))
  expect best_ladder(policy, duty_free(1)) fails Obstacle {
    plan: 1,
    cause: :no_saving(_, 4999, 549),
  }
}

test "billions of candidates are no trouble" {
  policy = within_ten_percent(three_plans(5_000, 40_000, 9_000))
  expect best_ladder(policy, duty_free(1_000_000)).map(price => price / 100)
    == [5_000_000_000, 40_000_000_000, 9_000_000_000]
}

test "the search agrees with trying every combination" (seed: u64) {
  case = model.generate(seed)
  match case.best() {
    some(best) => expect best_ladder(case.policy, case.country) == best
    none => expect best_ladder(case.policy, case.country) fails Obstacle { .. }
  }
}

test "the generated cases have both outcomes" {
  solved =
    List.filled_by(100, seed => model.generate(u64(seed))).count(case => case.best() is not none)
  expect 30 <= solved <= 90
}
