// What's decided for a country, whether or not it can be priced.
import ./best { holds_what_it_can, is_nearest }
import ./constraints { meets_all }
import ./countries { Country }
import ./decision { Rung, prices_of }
import ./money { Price }
import ./obstacles { Obstacle }
import ./policy { Policy }

pub type Verdict = priced(List<Rung>) | unpriced(Obstacle)

// Whether a verdict keeps the rules in NOTES.md, given each plan's current price.
pub spec fn Verdict.is_right(self, policy: Policy, country: Country, current: [Price?]) -> Bool {
  opaque

  match self {
    :priced(rungs) => {
      (chosen, listed) = (prices_of(rungs), current.filter_map(price => price))
      meets_all(policy, country, chosen)
        and (chosen == listed or not meets_all(policy, country, listed))
        and holds_what_it_can(policy, country, current, chosen)
        and is_nearest(policy, country, current, chosen)
        and every at, rung in rungs { rung.is_true(policy, country, chosen, at, current[at]) }
    }
    :unpriced(_) => every prices: List<Price> { not meets_all(policy, country, prices) }
  }
}

pub fn Verdict.of(policy: Policy, country: Country, current: [Price?]) -> Verdict {
  proved require current.size == policy.plans.size

  claim result.is_right(policy, country, current)

  rungs = decision.decide(policy, country, current) catch obstacle { return :unpriced(obstacle) }
  :priced(rungs)
}
