// What the developer asks of her prices in every country.
import ./ladder { Plans, Target }
import ./money { Currency, Percent }
import ./proceeds { Kept }

pub data Policy { home: Currency, plans: Plans, tolerance: Tolerance }

pub type PercentBelow = Percent where 0 <= it < 100
pub type PercentAbove = Percent where it >= 0

// How far what she keeps may stray from a plan's target.
pub data Tolerance { below: PercentBelow, above: PercentAbove }

// The least and the most that a sale may keep.
pub data Band { least: Kept, most: Kept }

const hundred_percent = 100_0000  // in a Percent's units

pub spec fn is_tolerable(kept: Int, target: Target, tolerance: Tolerance) -> Bool {
  (target.units - kept) * hundred_percent <= target.units * tolerance.below.units
    and (kept - target.units) * hundred_percent <= target.units * tolerance.above.units
}

// Whether an amount misses the target by no more than this many millionths of it, on either side.
pub spec fn is_within(kept: Int, target: Target, millionths: Int) -> Bool {
  (target.units - kept) * 1_000_000 <= target.units * millionths
    and (kept - target.units) * 1_000_000 <= target.units * millionths
}

pub fn Tolerance.band(self, target: Target) -> Band {
  claim every kept: Kept {
    (result.least <= kept <= result.most) == is_tolerable(kept, target, self)
  }

  // She never gives a plan away.
  claim result.least > 0

  least = i128(target.units) * (hundred_percent - @below.units)
  most = i128(target.units) * (hundred_percent + i128(@above.units))
  Band { least: (least + hundred_percent - 1) / hundred_percent, most: most / hundred_percent }
}

test "a band is rounded inward" {
  tolerance = Tolerance { below: 5, above: 10 }
  expect tolerance.band(4) == Band { least: 3_8000, most: 4_4000 }
  expect tolerance.band(0.0015) == Band { least: 15, most: 16 }
}
