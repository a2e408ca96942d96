import ./ladder { Amount }

test target_at {
  4.25, 40    => 1_7000
  4.25, 100   => 4_2500
  4.2501, 40  => 1_7001
  4.2501, 120 => 5_1002
  0.0001, 1   => 1
}

test "the largest amount can be doubled" {
  expect target_at(Amount.units(Int.max_value()), 200) == 2 * i128(Int.max_value())
}
