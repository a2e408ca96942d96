const yearly = Saving { percent: 30, times: 12, versus: 0 }

test "a saving is rounded down, however near the next percent it is" {
  expect yearly.real_percent(5994, 999) == 50
  expect yearly.real_percent(5999, 999) == 49  // 59.99 against 12 × 9.99 saves 49.96%.
}

test "a plan that costs more has a negative saving" {
  expect yearly.real_percent(1200, 100) == 0 and yearly.real_percent(1201, 100) == -1
}

test "the ceiling is the last price that gives the saving" {
  expect yearly.ceiling(500) == 4200 and yearly.ceiling(499) == 4191
}

test "the largest numbers don't overflow" {
  vast = Saving { ..yearly, times: Int.max_value() }
  expect vast.real_percent(max_price, max_price) == 99 and vast.ceiling(max_price) == max_price
  expect Saving { ..yearly, times: 1 }.real_percent(max_price, 1) == (1 - max_price) * 100
}
