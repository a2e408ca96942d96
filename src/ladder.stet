// A ladder is one price for each plan. This module decides whether there's a ladder with permitted
// endings and every advertised saving, given the span of prices that each plan may have.
import ./endings { Ending, at_or_below, has_ending }
import ./money { Price }
import ./plans { Plan, Plans }
import ./savings { Saving, really_saves }

pub data Span { low: Price, high: Price }

pub fn Span.only(price: Price) -> Span { Span { low: price, high: price } }

// Whether the price of the plan at this position gives all of that plan's advertised savings.
pub spec fn gives_savings(plans: [Plan], prices: [Price], at: Int) -> Bool {
  saves_against(plans[at], prices, prices[at])
}

pub spec fn saves_against(plan: Plan, others: [Price], price: Price) -> Bool {
  every saving in plan.savings {
    really_saves(saving.percent, price, saving.times * others[saving.versus])
  }
}

spec fn fits(plans: [Plan], permitted: [Ending], spans: [Span], prices: [Price]) -> Bool {
  every at, price in prices {
    has_ending(permitted, price)
      and spans[at].low <= price <= spans[at].high
      and gives_savings(plans, prices, at)
  }
}

pub spec fn is_ladder(plans: [Plan], permitted: [Ending], spans: [Span], prices: [Price]) -> Bool {
  prices.size == plans.size and fits(plans, permitted, spans, prices)
}

pub spec fn has_ladder(plans: [Plan], permitted: [Ending], spans: [Span]) -> Bool {
  spans.size == plans.size
    and any prices: List<Price> { is_ladder(plans, permitted, spans, prices) }
}

// Gives each plan in turn the highest price that it can have, which leaves the most room for the
// savings of later ones. If a plan can have none, it stops there, and no ladder exists.
pub fn highest(plans: Plans, permitted: [Ending], spans: [Span]) -> List<Price> {
  require spans.size == plans.size

  claim result.size <= plans.size and fits(plans, permitted, spans, result)

  // No ladder is overlooked.
  claim every other: List<Price> {
    if is_ladder(plans, permitted, spans, other) {
      result.size == plans.size and every at, price in result { other[at] <= price }
    }
  }

  // If it stops, none of that plan's prices gives its savings against the earlier ones.
  claim every price: Price {
    if spans.get(result.size) is some(span) and span.low <= price <= span.high {
      not (has_ending(permitted, price) and saves_against(plans[result.size], result, price))
    }
  }

  var prices = List<Price>()
  for at, plan in plans {
    invariant every other: List<Price> {
      if is_ladder(plans, permitted, spans, other) {
        every done, price in prices { other[done] <= price }
      }
    }

    price = at_or_below(permitted, ceiling(plan, prices, spans[at].high)) else break
    if price < spans[at].low { break }
    prices.push(price)
  }

  prices
}

pub fn exists(plans: Plans, permitted: [Ending], spans: [Span]) -> Bool {
  require spans.size == plans.size

  claim result == has_ladder(plans, permitted, spans)

  highest(plans, permitted, spans).size == plans.size
}

// Given plans that have no ladder, drops each saving that isn't needed to rule one out. Later ones
// are dropped first, so of several conflicts it leaves the earliest.
pub fn in_conflict(plans: Plans, permitted: [Ending], spans: [Span]) -> Plans {
  proved require spans.size == plans.size, not has_ladder(plans, permitted, spans)

  claim result.size == plans.size and not has_ladder(result, permitted, spans)

  var left: Plans = plans
  for at, plan in reverse plans {
    for saving in reverse plan.savings {
      fewer = without(left, at, saving)
      if not exists(fewer, permitted, spans) { left = fewer }
    }
  }

  left
}

fn without(plans: Plans, at: Size, dropped: Saving) -> Plans {
  proved require at < plans.size

  claim result.size == plans.size

  var fewer: List<Plan> = plans
  fewer[at].savings = plans[at].savings.filter(saving => saving != dropped)
  fewer
}

// If a plan can have some price, it can have any permitted one from there up to its highest.
pub proof fn can_raise(
  plans: Plans,
  permitted: [Ending],
  spans: [Span],
  lower: List<Price>,
  upper: List<Price>,
  at: Size,
  price: Price,
) {
  require spans.size == plans.size, at < plans.size
  require is_ladder(plans, permitted, spans, lower), is_ladder(plans, permitted, spans, upper)
  require every each, low in lower { low <= upper[each] }
  require has_ending(permitted, price), lower[at] <= price <= upper[at]

  claim has_ladder(plans, permitted, spans.with_item_at(at, Span.only(price)))

  // The earlier plans leave it the most room, and it leaves the later ones more than they had.
  raised = upper[..at] + [price] + lower[at + 1..]
  prove every each in 0..plans.size { gives_savings(plans, raised, each) }
}

// Returns the most that a plan can cost, up to `high`, given the prices of the plans before it.
fn ceiling(plan: Plan, earlier: [Price], high: Price) -> Size {
  require every saving in plan.savings { saving.versus < earlier.size }

  claim result <= high
  claim every price: Price {
    (price <= result) == (price <= high and saves_against(plan, earlier, price))
  }

  var most: Size = high
  for saving in plan.savings { most = min(most, saving.ceiling(earlier[saving.versus])) }
  most
}
