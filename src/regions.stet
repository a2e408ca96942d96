// A region scales every plan's target in its countries, and may give them their own tolerance.
import ./ladder { Keep }
import ./policy { Target, Tolerance }

// A percentage of each plan's `keep`.
pub type Level = Int where 1 <= it <= 200

pub const full_level: Level = 100

pub data Region { name: Text, level: Level, tolerance: Tolerance? }

pub spec fn rounded_share(keep: Keep, level: Int) -> Int {
  opaque

  claim (result - 1) * 100 < keep.units * level <= result * 100

  (keep.units * level).ceil_div(100)
}

// It's rounded up, so that no target is zero.
pub fn target_at(keep: Keep, level: Level) -> Target {
  claim result == rounded_share(keep, level)

  (i128(keep.units) * level + 99) / 100
}
