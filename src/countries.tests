import ./fixtures { duty_free }

fn candidates_keeping(least: Kept, most: Kept) -> Span? {
  duty_free(1).candidates(all_prices, Band { least, most })
}

test "a band includes its edges" {
  expect candidates_keeping(4_4900, 5_9900) == Span { low: 449, high: 599 }
  expect candidates_keeping(4_4901, 5_9899) == Span { low: 499, high: 549 }
}

test "a band can miss every permitted price" {
  expect candidates_keeping(4_5000, 4_9800) is none
  expect candidates_keeping(1, 4800) is none
  expect candidates_keeping(Int.max_value(), Int.max_value()) is none
}

test "a band can hold every permitted price" {
  expect candidates_keeping(1, Int.max_value()) == Span { low: 49, high: max_price }
}

test "the nearest price is on either side of the target, and a tie goes to the cheaper" {
  expect duty_free(1).nearest(all_prices, 4_7400) == 449
  expect duty_free(1).nearest(all_prices, 4_7401) == 499
}

test "the nearest price stays in its span" {
  span = Span { low: 449, high: 599 }
  expect duty_free(1).nearest(span, 1_0000) == 449 and duty_free(1).nearest(span, 9_0000) == 599
}
