// What the developer asks of her prices in every country.
import ./money { Currency, Percent, hundred_percent }
import ./plans { Plans }
import ./proceeds { Kept }

pub data Policy { home: Currency, plans: Plans, tolerance: Tolerance }

// What she'd like to keep of a sale in one country, in a Kept's units. A region can double a
// plan's amount, which a Decimal might not hold.
pub type Target = i128 where 0 < it <= 2 * i128(Int.max_value())

pub type PercentBelow = Percent where 0 <= it < 100
pub type PercentAbove = Percent where it >= 0

// How far what she keeps may stray from a plan's target.
pub data Tolerance { below: PercentBelow, above: PercentAbove }

// The least and the most that a sale may keep.
pub data Band { least: Kept, most: Kept }

pub spec fn is_tolerable(kept: Int, target: Int, tolerance: Tolerance) -> Bool {
  (target - kept) * hundred_percent <= target * tolerance.below.units
    and (kept - target) * hundred_percent <= target * tolerance.above.units
}

// Whether an amount misses the target by no more than this many millionths of it, on either side.
pub spec fn is_within(kept: Int, target: Int, millionths: Int) -> Bool {
  (target - kept) * 1_000_000 <= target * millionths
    and (kept - target) * 1_000_000 <= target * millionths
}

pub fn Tolerance.band(self, target: Target) -> Band {
  claim every kept: Kept {
    (result.least <= kept <= result.most) == is_tolerable(kept, target, self)
  }

  // She never gives a plan away.
  claim result.least > 0

  least = target * (hundred_percent - @below.units)
  most = target + target * @above.units / hundred_percent
  Band { least: (least + hundred_percent - 1) / hundred_percent, most }
}

test "a band is rounded inward" {
  tolerance = Tolerance { below: 5, above: 10 }
  expect tolerance.band(4_0000) == Band { least: 3_8000, most: 4_4000 }
  expect tolerance.band(15) == Band { least: 15, most: 16 }
}

test "the largest target and tolerance have a band" {
  target = 2 * i128(Int.max_value())
  band = Tolerance { below: 0, above: Percent.units(Int.max_value()) }.band(target)
  expect band == Band { least: target, most: 170_141_183_460_487_678_438_867_525_120_079 }
}
