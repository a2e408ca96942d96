import ./fixtures { endings_in, three_plans }

fn highest_dollars(plans: Plans, limits: [(Price, Price)]) -> List<Price> {
  highest(plans, endings_in("USD", [".99"]), limits.map(((low, high)) => Span { low, high }))
}

test "a price is held down by its span or by its saving" {
  plans = three_plans(5, 40, 9)
  expect highest_dollars(plans, [(1, 550), (1, 9000), (1, 900)]) == [499, 4099, 899]
}

test "it stops at the plan that can't give its saving" {
  plans = three_plans(5, 40, 9)
  expect highest_dollars(plans, [(1, 550), (1, 9000), (900, 2000)]) == [499, 4099]
}

test "a plan with two savings gives both" {
  both = [Saving { percent: 30, times: 12, versus: 2 }, Saving { percent: 50, times: 4, versus: 1 }]
  plans: Plans = three_plans(5, 40, 9) + [Plan { name: "family yearly", keep: 70, savings: both }]
  expect highest_dollars(plans, [(1, 550), (1, 9000), (1, 900), (1, 9000)]).last() == 7499
  expect highest_dollars(plans, [(1, 550), (1, 3000), (1, 900), (1, 9000)]).last() == 5899
}
