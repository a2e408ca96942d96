// The developer's constraints on a ladder, and which of them a given ladder breaks.
import ./countries { Country }
import ./endings { has_ending, permits }
import ./ladder { gives_savings }
import ./money { Price }
import ./plans { Keep, Plan }
import ./policy { Policy }
import ./proceeds { Kept }
import ./savings { Saving, really_saves }

// A plan, by its position, whose price doesn't give an advertised saving.
pub data Shortfall { plan: Size, saving: Saving, price: Price, versus_price: Price }

pub type Breach =
  | ending
  | fixed_at(Price)
  | under_floor(Keep)
  | keeps_too_little(least: Kept)
  | keeps_too_much(most: Kept)
  | saves_too_little(Shortfall)

pub spec fn meets_all(policy: Policy, country: Country, prices: [Price]) -> Bool {
  prices.size == policy.plans.size
    and every at in 0..prices.size { plan_meets_all(policy, country, prices, at) }
}

spec fn plan_meets_all(policy: Policy, country: Country, prices: [Price], at: Int) -> Bool {
  has_ending(country.endings, prices[at])
    and country.suits(policy, policy.plans[at], prices[at])
    and gives_savings(policy.plans, prices, at)
}

// Whether the price at this position really has a part in this breach, and its figures are right.
pub spec fn Breach.is_true(
  self,
  policy: Policy,
  country: Country,
  prices: [Price],
  at: Int,
) -> Bool {
  (kept, own) = (country.keeps(prices[at]), policy.plans[at])
  match self {
    :ending => not has_ending(country.endings, prices[at])
    :fixed_at(fixed) => country.fixed.get(own.name) == fixed and prices[at] != fixed
    :under_floor(floor) => own.floor == floor and kept < floor.units
    :keeps_too_little(least) => kept < least
      and not country.fixes(own)
      and own.clears_floor(kept)
      and country.tolerates(policy, own, least)
      and not country.tolerates(policy, own, least - 1)
    :keeps_too_much(most) => kept > most
      and not country.fixes(own)
      and country.tolerates(policy, own, most)
      and not country.tolerates(policy, own, most + 1)
    :saves_too_little(Shortfall { plan, saving, price, versus_price }) => (at == plan
        or at == saving.versus)
      and prices.get(plan) == price
      and prices.get(saving.versus) == versus_price
      and policy.plans[plan].savings.has(saving)
      and not really_saves(saving.percent, price, saving.times * versus_price)
  }
}

pub fn are_met(policy: Policy, country: Country, prices: [Price]) -> Bool {
  claim result == meets_all(policy, country, prices)

  if prices.size != policy.plans.size { return false }
  for at in 0..prices.size {
    if not own_breaches(policy, country, prices, at).is_empty() { return false }
  }

  true
}

// Returns the breaches that one plan's price has a part in: its own, and the savings that later
// plans fail to give against it.
pub fn breaches(policy: Policy, country: Country, prices: [Price], at: Size) -> List<Breach> {
  require at < prices.size, prices.size == policy.plans.size

  claim every breach in result { breach.is_true(policy, country, prices, at) }

  // None is missed: if this price is all that's wrong with the ladder, there's one to say so.
  claim every other: Price {
    if result.is_empty() and meets_all(policy, country, prices.with_item_at(at, other)) {
      meets_all(policy, country, prices)
    }
  }

  var found = own_breaches(policy, country, prices, at)
  for later in at + 1..prices.size {
    invariant every done in at + 1..later {
      every saving in policy.plans[done].savings {
        if found.is_empty() and saving.versus == at {
          really_saves(saving.percent, prices[done], saving.times * prices[at])
        }
      }
    }

    theirs = own_breaches(policy, country, prices, later)
    found += theirs.filter(
      breach => breach is :saves_too_little(short) and short.saving.versus == at
    )
  }

  prove if found.is_empty() { plan_meets_all(policy, country, prices, at) }
  found
}

fn own_breaches(policy: Policy, country: Country, prices: [Price], at: Size) -> List<Breach> {
  require at < prices.size, prices.size == policy.plans.size

  claim result.is_empty() == plan_meets_all(policy, country, prices, at)
  claim every breach in result { breach.is_true(policy, country, prices, at) }
  claim every saving in policy.plans[at].savings {
    really_saves(saving.percent, prices[at], saving.times * prices[saving.versus])
      or any breach in result {
        breach is :saves_too_little(short) and short.saving == saving
      }
  }

  plan = policy.plans[at]
  price = prices[at]
  var found = List<Breach>()
  if not permits(country.endings, price) { found.push(:ending) }
  if amount_breach(policy, country, plan, price) is some(breach) { found.push(breach) }
  for saving in plan.savings {
    versus_price = prices[saving.versus]
    if price > saving.ceiling(versus_price) {
      found.push(:saves_too_little(Shortfall { plan: at, saving, price, versus_price }))
    }
  }

  found
}

// Returns the foremost reason why a price is too high or too low for its plan, apart from savings.
fn amount_breach(policy: Policy, country: Country, plan: Plan, price: Price) -> Breach? {
  claim (result is none) == country.suits(policy, plan, price)

  if country.fixed.get(plan.name) is some(fixed) and price != fixed { return :fixed_at(fixed) }
  kept = country.quote(price).kept
  if plan.missed_floor(kept) is some(floor) { return :under_floor(floor) }
  if country.fixes(plan) { return none }

  band = country.band(policy, plan)
  if kept < band.least { return :keeps_too_little(band.least) }
  if kept > band.most { :keeps_too_much(band.most) } else { none }
}
