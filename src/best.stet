// Which prices are best, of those that meet the constraints, as "How prices are chosen" in
// README.md says. This is only for claims, and search.stet is proved to find them.
import ./constraints { meets_all }
import ./countries { Country }
import ./money { Price }
import ./plans { Plan }
import ./policy { Policy, is_within }

// Whether a current price only goes if no prices that meet the constraints have it, together with
// the earlier plans' that stay.
pub spec fn holds_what_it_can(
  policy: Policy,
  country: Country,
  current: [Price?],
  chosen: [Price],
) -> Bool {
  every other: List<Price> {
    if meets_all(policy, country, other) {
      every at, price in other {
        if current[at] == price and chosen[at] != price {
          any earlier in 0..at {
            current[earlier] == chosen[earlier] and other[earlier] != chosen[earlier]
          }
        }
      }
    }
  }
}

// Whether other prices meet the constraints, keep the current prices that the chosen ones do, and
// otherwise miss no target by more than `worst` millionths of it. A fixed price's miss doesn't
// count.
pub spec fn is_rival(
  policy: Policy,
  country: Country,
  current: [Price?],
  chosen: [Price],
  other: [Price],
  worst: Int,
) -> Bool {
  meets_all(policy, country, other) and every at, price in other {
    if current[at] == chosen[at] {
      price == chosen[at]
    } else {
      country.fixes(policy.plans[at])
        or is_within(country.keeps(price), country.aim(policy.plans[at]), worst)
    }
  }
}

// Whether the chosen price at this position is nearer its target than the other, or as near and no
// dearer. That only matters if the earlier plans' prices are the same.
pub spec fn wins_in_turn(
  plans: [Plan],
  country: Country,
  chosen: [Price],
  other: [Price],
  at: Int,
) -> Bool {
  (any earlier in 0..at { chosen[earlier] != other[earlier] })
    or (country.miss(chosen[at], country.aim(plans[at])), chosen[at])
      <= (country.miss(other[at], country.aim(plans[at])), other[at])
}

// Whether the new prices have the smallest worst miss that they can, given those that stay, and are
// then the nearest for each plan in turn.
pub spec fn is_nearest(
  policy: Policy,
  country: Country,
  current: [Price?],
  chosen: [Price],
) -> Bool {
  opaque

  any worst: Int {
    worst >= 0
      and is_rival(policy, country, current, chosen, chosen, worst)
      and every other: List<Price> {
        (worst == 0 or not is_rival(policy, country, current, chosen, other, worst - 1))
          and if is_rival(policy, country, current, chosen, other, worst) {
            every at in 0..other.size { wins_in_turn(policy.plans, country, chosen, other, at) }
          }
      }
  }
}
