// The developer's constraints on a ladder, and which of them a given ladder breaks.
import ./countries { Country, Quote }
import ./endings { has_ending, permits }
import ./ladder { gives_savings }
import ./money { Price }
import ./policy { Policy, is_tolerable }
import ./proceeds { Kept }
import ./savings { Saving }

// A plan, by its position, whose price doesn't give an advertised saving.
pub data Shortfall { plan: Size, saving: Saving, price: Price, versus_price: Price }

pub type Breach =
  | ending
  | keeps_too_little(least: Kept)
  | keeps_too_much(most: Kept)
  | saves_too_little(Shortfall)

pub spec fn meets_all(policy: Policy, country: Country, prices: [Price]) -> Bool {
  prices.size == policy.plans.size
    and every at in 0..prices.size { plan_meets_all(policy, country, prices, at) }
}

spec fn plan_meets_all(policy: Policy, country: Country, prices: [Price], at: Int) -> Bool {
  has_ending(country.endings, prices[at])
    and is_tolerable(country.keeps(prices[at]), policy.plans[at].target, policy.tolerance)
    and gives_savings(policy.plans, prices, at)
}

pub fn are_met(policy: Policy, country: Country, prices: [Price]) -> Bool {
  claim result == meets_all(policy, country, prices)

  if prices.size != policy.plans.size { return false }
  for at in 0..prices.size {
    if not own_breaches(policy, country, prices, at).is_empty() { return false }
  }

  true
}

// Returns the breaches that one plan's price has a part in: its own, and the savings that later
// plans fail to give against it.
pub fn breaches(policy: Policy, country: Country, prices: [Price], at: Size) -> List<Breach> {
  require at < prices.size, prices.size == policy.plans.size

  var found = own_breaches(policy, country, prices, at)
  for later in at + 1..prices.size {
    for breach in own_breaches(policy, country, prices, later) {
      if breach is :saves_too_little(short) and short.saving.versus == at { found.push(breach) }
    }
  }

  found
}

fn own_breaches(policy: Policy, country: Country, prices: [Price], at: Size) -> List<Breach> {
  require at < prices.size, prices.size == policy.plans.size

  claim result.is_empty() == plan_meets_all(policy, country, prices, at)

  plan = policy.plans[at]
  Quote { price, kept } = country.quote(prices[at])
  band = policy.tolerance.band(plan.target)
  var found = List<Breach>()
  if not permits(country.endings, price) { found.push(:ending) }
  if kept < band.least { found.push(:keeps_too_little(band.least)) }
  if kept > band.most { found.push(:keeps_too_much(band.most)) }
  for saving in plan.savings {
    versus_price = prices[saving.versus]
    if price > saving.ceiling(versus_price) {
      found.push(:saves_too_little(Shortfall { plan: at, saving, price, versus_price }))
    }
  }

  found
}
