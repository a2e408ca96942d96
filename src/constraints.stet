// The developer's constraints on a ladder, and which of them a given ladder breaks.
import ./countries { Quote }
import ./endings { Ending, has_ending, permits }
import ./money { Price }
import ./policy { Policy, is_tolerable }
import ./proceeds { Kept }
import ./savings { Saving, really_saves }

// A plan, by its position, whose price doesn't give an advertised saving.
pub data Shortfall { plan: Size, saving: Saving, price: Price, versus_price: Price }

pub type Breach =
  | ending
  | keeps_too_little(least: Kept)
  | keeps_too_much(most: Kept)
  | saves_too_little(Shortfall)

pub spec fn meets_all(policy: Policy, permitted: [Ending], quotes: [Quote]) -> Bool {
  quotes.size == policy.plans.size and every at, quote in quotes {
    has_ending(permitted, quote.price)
      and is_tolerable(quote.kept, policy.plans[at].target, policy.tolerance)
      and every saving in policy.plans[at].savings {
        really_saves(saving.percent, quote.price, saving.times * quotes[saving.versus].price)
      }
  }
}

pub fn are_met(policy: Policy, permitted: [Ending], quotes: [Quote]) -> Bool {
  claim result == meets_all(policy, permitted, quotes)

  if quotes.size != policy.plans.size { return false }
  for at in 0..quotes.size {
    if not own_breaches(policy, permitted, quotes, at).is_empty() { return false }
  }

  true
}

// Returns the breaches that one plan's price has a part in: its own, and the savings that later
// plans fail to give against it.
pub fn breaches(policy: Policy, permitted: [Ending], quotes: [Quote], at: Size) -> List<Breach> {
  require at < quotes.size, quotes.size == policy.plans.size

  var found = own_breaches(policy, permitted, quotes, at)
  for later in at + 1..quotes.size {
    for breach in own_breaches(policy, permitted, quotes, later) {
      if breach is :saves_too_little(short) and short.saving.versus == at { found.push(breach) }
    }
  }

  found
}

fn own_breaches(policy: Policy, permitted: [Ending], quotes: [Quote], at: Size) -> List<Breach> {
  require at < quotes.size, quotes.size == policy.plans.size

  plan = policy.plans[at]
  Quote { price, kept } = quotes[at]
  band = policy.tolerance.band(plan.target)
  var found = List<Breach>()
  if not permits(permitted, price) { found.push(:ending) }
  if kept < band.least { found.push(:keeps_too_little(band.least)) }
  if kept > band.most { found.push(:keeps_too_much(band.most)) }
  for saving in plan.savings {
    versus_price = quotes[saving.versus].price
    if price > saving.ceiling(versus_price) {
      found.push(:saves_too_little(Shortfall { plan: at, saving, price, versus_price }))
    }
  }

  found
}
