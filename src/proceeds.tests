import sim
import tasks
import ./money { max_price }

test "the tax comes out first, then the fee, and the rest is exchanged" {
  // 5.99 includes 0.96 of tax. The fee on the other 5.03 is 0.75, which leaves 4.28.
  expect Proceeds.kept(599, 2, Terms { tax: 19, fee: 15, rate: 0.92 }) == 4_6521
  expect Proceeds.kept(880, 0, Terms { tax: 10, fee: 30, rate: 140 }) == 4_0000
  expect Proceeds.kept(1500, 3, Terms { tax: 0, fee: 0, rate: 0.3 }) == 5_0000
}

test "half a cent of tax or fee is rounded up" {
  expect Proceeds.kept(999, 2, Terms { tax: 20, fee: 0, rate: 1 }) == 8_3200
  expect Proceeds.kept(110, 2, Terms { tax: 0, fee: 15, rate: 1 }) == 9300
}

test "the highest price at the lowest rate loses no digit" {
  terms = Terms { tax: 0, fee: 0, rate: 0.0000000001 }
  expect Proceeds.kept(max_price, 0, terms) == i128(max_price) * 100_000_000_000_000
}

fn divide_half_up(top: i128, bottom: i128) -> i128 { (2 * top + bottom) / (2 * bottom) }

test "Python agrees with whole-number arithmetic" (price: Price, decimals: Decimals, terms: Terms) {
  tax = divide_half_up(i128(price) * terms.tax.units, i128(terms.tax.units) + 1_000_000)
  fee = divide_half_up((price - tax) * terms.fee.units, 1_000_000)
  expected = (price - tax - fee) * 10.pow(14 - decimals) / terms.rate.units
  expect Proceeds.kept(price, decimals, terms) == expected
}

test "a higher price never keeps less" (price: Price, decimals: Decimals, terms: Terms) {
  next = Price.of(price + 1) else return
  expect Proceeds.kept(price, decimals, terms) <= Proceeds.kept(next, decimals, terms)
}

type OffByOne {}

OffByOne is Proceeds {
  fn kept(self, price: Price, _decimals: Decimals, _terms: Terms) -> Kept { i128(price) * 100 + 1 }
}

test "a wrong answer stops the run" with Proceeds = OffByOne {} {
  sim.allow_panics(1)
  expect tasks.isolated(() => Proceeds.kept(499, 2, Terms {
    tax: 0,
    fee: 0,
    rate: 1,
  })) fails tasks.StopReport { .. }
}
