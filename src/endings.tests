import ./fixtures { currency, endings_in }

test "a price is permitted just when its text has the ending" {
  (code, ending) =
    each(("USD", ".99"), ("USD", "9.99"), ("JPY", "80"), ("JPY", "00"), ("KWD", ".250"))
  permitted = endings_in(code, [ending])
  unit = currency(code)
  for price in 1..3000 {
    expect permits(permitted, price) == unit.write(price).ends_with(ending)
  }
}

test "an ending with no point is that of a whole amount" {
  expect endings_in("INR", ["99"]) == endings_in("INR", ["99.00"])
}

test "an ending's leading zeros match a shorter price" {
  permitted = endings_in("JPY", ["080"])
  expect permits(permitted, each(80, 1080)) and not permits(permitted, 180)
}

test "an ending has to suit its currency" {
  expect Ending.read(".99", currency(each("JPY", "KWD"))) is none
  expect Ending.read(each("", ".", ".9", "x.99", "-9.99", "9".repeat(14)), currency("USD")) is none
}

test "the nearest permitted prices come from any of the endings" {
  permitted = endings_in("USD", [".49", "9.99"])
  expect at_or_below(permitted, 998) == 949 and at_or_below(permitted, 999) == 999
  expect above(permitted, 998) == 999 and above(permitted, 999) == 1049
}

test "nothing is free, or above the largest price" {
  hundreds = endings_in("JPY", ["00"])
  expect at_or_below(hundreds, 99) is none and above(hundreds, 0) == 100
  expect above(hundreds, max_price - 99) is none
}

test "a bisection tries a price next to the middle, on whichever side has one" {
  permitted = endings_in("USD", [".99"])
  expect midway(permitted, 1, 1000) == 499 and midway(permitted, 100, 200) == 199
  expect midway(permitted, 100, 198) is none and midway(permitted, 200, 199) is none
}
