// A region scales every plan's target in its countries, and may give them their own tolerance.
import ./plans { Keep, Plan }
import ./policy { Target, Tolerance }

// A percentage of each plan's `keep`.
pub type Level = Int where 1 <= it <= 200

pub const full_level: Level = 100

// `level` is the one in force, which floors may have raised from the one that she asked for.
pub data Region { name: Text, asked: Level, level: Level, tolerance: Tolerance? }

pub spec fn rounded_share(keep: Keep, level: Int) -> Int {
  opaque

  claim (result - 1) * 100 < keep.units * level <= result * 100

  (keep.units * level).ceil_div(100)
}

// It's rounded up, so that no target is zero.
pub fn target_at(keep: Keep, level: Level) -> Target {
  claim result == rounded_share(keep, level)

  (i128(keep.units) * level + 99) / 100
}

// How far above its floor a target has to be, so that prices have room on both sides of it.
const headroom_percent = 10

// Whether every target at this level is at least 10% above its floor.
spec fn has_headroom(plans: [Plan], level: Int) -> Bool {
  every plan in plans {
    if plan.floor is some(floor) { rounded_share(plan.keep, level) * 10 >= floor.units * 11 }
  }
}

// Whether a level has risen from the one that she asked for just as far as the floors need.
pub spec fn is_raised_enough(plans: [Plan], asked: Level, level: Level) -> Bool {
  asked <= level <= max(asked, 100)
    and (level >= 100 or has_headroom(plans, level))
    and every lower in asked..level { not has_headroom(plans, lower) }
}

// All plans rise together, so that the ladder keeps its shape.
pub fn raise_for_floors(plans: [Plan], asked: Level) -> Level {
  claim is_raised_enough(plans, asked, result)

  // No region has her aim below her costs, unless the plan itself does.
  claim every plan in plans {
    if plan.clears_floor(plan.keep.units) { plan.clears_floor(rounded_share(plan.keep, result)) }
  }

  for level in asked..full_level {
    if not plans.any(plan => is_near_floor(plan, level)) { return level }
  }

  max(asked, full_level)
}

fn is_near_floor(plan: Plan, level: Level) -> Bool {
  floor = plan.floor else return false
  target_at(plan.keep, level) * 100 < i128(floor.units) * (100 + headroom_percent)
}
