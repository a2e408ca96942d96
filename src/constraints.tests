import ./fixtures { duty_free, three_plans, within_ten_percent }

fn breaches_of(prices: [Price], at: Size) -> List<Breach> {
  breaches(within_ten_percent(three_plans(5, 40, 9)), duty_free(1, [".99", ".50"]), prices, at)
}

test "a price on the edge of its band breaks nothing" {
  expect breaches_of([each(450, 550), 3699, 899], each(0..3)).is_empty()
}

test "a price can break several constraints" {
  expect breaches_of([449, 3699, 850], 0) == [:ending, :keeps_too_little(4_5000)]
  expect breaches_of([551, 3699, 850], 0) == [:ending, :keeps_too_much(5_5000)]
}

test "a missed saving belongs to both of its plans, and no other" {
  expect breaches_of([499, 4199, 899], each(0, 1))
    is [:saves_too_little(Shortfall { plan: 1, price: 4199, versus_price: 499, .. })]
  expect breaches_of([499, 4199, 899], 2).is_empty()
}

// The tolerance's minimum is 4.50.
fn breaches_with_floor(floor: Keep, price: Price) -> List<Breach> {
  policy = within_ten_percent([Plan { name: "monthly", keep: 5, floor }])
  breaches(policy, duty_free(1, [".00", ".49", ".75"]), [price], 0)
}

test breaches_with_floor {
  4.75, 475   => []
  4.7501, 475 => [:under_floor(4.7501)]
  4.75, 449   => [:under_floor(4.75)]
  4, 400      => [:keeps_too_little(4_5000)]
  4, 375      => [:under_floor(4)]
}
