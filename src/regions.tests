import ./plans { Amount }

test target_at {
  4.25, 40    => 1_7000
  4.25, 100   => 4_2500
  4.2501, 40  => 1_7001
  4.2501, 120 => 5_1002
  0.0001, 1   => 1
}

test "the largest amount can be doubled" {
  expect target_at(Amount.units(Int.max_value()), 200) == 2 * i128(Int.max_value())
}

fn level_with(keep: Keep, floor: Keep, asked: Level) -> Level {
  raise_for_floors([Plan { name: "monthly", keep: 1 }, Plan { name: "yearly", keep, floor }], asked)
}

test level_with {
  34, 17, 40      => 55
  34, 17.0001, 40 => 56
  34, 17, 55      => 55
  34, 17, 70      => 70
  34, 30.6, 40    => 99
  34, 34, 99      => 100
  34, 34, 100     => 100
  34, 34, 105     => 105
}

test "it's the rounded target that has to be above the floor" {
  // 51% of 0.0020 is 0.00102, which is only 2% above.
  expect level_with(0.002, 0.001, 1) == 51
}
