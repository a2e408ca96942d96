// A country's candidate prices. They're found by bisection and never listed, since a short ending
// in a weak currency can permit billions of them.
import ./endings { Ending, at_or_below, has_ending, midway, permits }
import ./ladder { Span }
import ./money { Currency, Price, max_price }
import ./plans { Keep, Plan }
import ./policy { Band, Policy, Target, Tolerance, is_tolerable }
import ./proceeds { Kept, Proceeds, Terms, amount_kept }
import ./regions { Region, full_level, rounded_share, target_at }

pub data Country {
  name: Text,
  currency: Currency,
  endings: List<Ending>,
  terms: Terms,
  region: Region? = none,
  fixed: Map<Text, Price> = Map(),  // by the plan's name
} where fixed.all((_, price) => permits(endings, price))

pub spec fn have_own_names(countries: [Country]) -> Bool {
  every at, country in countries {
    every earlier in 0..at { countries[earlier].name != country.name }
  }
}

// A price, and what the developer keeps of it today.
pub data Quote { price: Price, kept: Kept }

pub const all_prices = Span { low: 1, high: max_price }

// What the developer keeps of a price.
pub spec fn Country.keeps(self, price: Price) -> Int {
  amount_kept(price, @currency.decimals, @terms)
}

// What she'd like to keep of a plan's price here.
pub spec fn Country.aim(self, plan: Plan) -> Int {
  if @region is some(region) { rounded_share(plan.keep, region.level) } else { plan.keep.units }
}

pub fn Country.target(self, plan: Plan) -> Target {
  claim result == @aim(plan)

  target_at(plan.keep, @region?.level else full_level)
}

// Whether a plan may have this price here, apart from its ending and any savings.
pub spec fn Country.suits(self, policy: Policy, plan: Plan, price: Price) -> Bool {
  plan.clears_floor(@keeps(price)) and match @fixed.get(plan.name) {
    some(fixed) => price == fixed
    none => @tolerates(policy, plan, @keeps(price))
  }
}

pub fn Country.fixes(self, plan: Plan) -> Bool { @fixed.has(plan.name) }

// Whether an amount is within this country's own tolerance of its own target.
pub spec fn Country.tolerates(self, policy: Policy, plan: Plan, kept: Int) -> Bool {
  match @region {
    some(Region { tolerance: some(own), .. }) => is_tolerable(kept, @aim(plan), own)
    else => is_tolerable(kept, @aim(plan), policy.tolerance)
  }
}

pub fn Country.tolerance(self, policy: Policy) -> Tolerance {
  @region?.tolerance else policy.tolerance
}

// Returns the plan's floor, if it's above the tolerance's minimum here.
pub fn Country.binding_floor(self, policy: Policy, plan: Plan) -> Keep? {
  claim result is none or result == plan.floor
  claim (result is none) == every kept: Kept {
    if @tolerates(policy, plan, kept) { plan.clears_floor(kept) }
  }

  plan.missed_floor(@tolerance(policy).band(@target(plan)).least)
}

// A floor that's above the tolerance's minimum takes its place.
pub fn Country.band(self, policy: Policy, plan: Plan) -> Band {
  claim every kept: Kept {
    (result.least <= kept <= result.most)
      == (@tolerates(policy, plan, kept) and plan.clears_floor(kept))
  }

  // Its edges are the tolerance's own, unless the lower one is the floor.
  claim @tolerates(policy, plan, result.most) and not @tolerates(policy, plan, result.most + 1)
  claim if plan.clears_floor(result.least - 1) {
    @tolerates(policy, plan, result.least) and not @tolerates(policy, plan, result.least - 1)
  }

  band = @tolerance(policy).band(@target(plan))
  floor = @binding_floor(policy, plan) else return band
  Band { ..band, least: floor.units }
}

// Whether a price is in the span, and has a permitted ending.
pub spec fn Country.allows(self, span: Span, price: Price) -> Bool {
  has_ending(@endings, price) and span.low <= price <= span.high
}

pub fn Country.quote(self, price: Price) -> Quote {
  claim result.price == price and result.kept == @keeps(price)

  Quote { price, kept: @kept(price) }
}

fn Country.kept(self, price: Price) -> Kept {
  claim result == @keeps(price)

  Proceeds.kept(price, @currency.decimals, @terms)
}

// Returns the lowest permitted price in the span that keeps more than this amount.
pub fn Country.first_over(self, span: Span, amount: i128) -> Price? {
  claim if result is some(found) { @allows(span, found) and @keeps(found) > amount }
  claim every price: Price {
    if @allows(span, price) and @keeps(price) > amount { result is some(found) and found <= price }
  }

  var first: Price? = none
  var low: Size = span.low, high: Size = span.high
  while midway(@endings, low, high) is some(middle) {
    invariant span.low <= low and high == if first is some(found) { found - 1 } else { span.high }
    invariant every price: Price {
      if @allows(span, price) and price < low { @keeps(price) <= amount }
    }

    if @kept(middle) > amount {
      first = middle
      high = middle - 1
    } else {
      low = middle + 1
    }
  }

  first
}

// Narrows a span to the permitted prices that keep an amount in the band, if there are any.
pub fn Country.candidates(self, span: Span, band: Band) -> Span? {
  claim if result is some(found) {
    @allows(span, found.low) and @allows(span, found.high) and found.low <= found.high
  }

  // It has every candidate, and nothing else.
  claim every price: Price {
    (result is some(found) and @allows(found, price))
      == (@allows(span, price) and band.least <= @keeps(price) <= band.most)
  }

  low = try @first_over(span, band.least - 1)
  too_high = @first_over(Span { ..span, low }, band.most)
  high = try at_or_below(@endings, if too_high is some(price) { price - 1 } else { span.high })
  if low <= high { Span { low, high } } else { none }
}

// Returns the permitted price in the span that keeps the nearest amount to the target. Of several
// that are equally near, it's the cheapest.
pub fn Country.nearest(self, span: Span, target: Target) -> Price? {
  claim if result is some(found) { @allows(span, found) }
  claim every price: Price {
    if @allows(span, price) {
      result is some(found) and (@miss(found, target), found) <= (@miss(price, target), price)
    }
  }

  over = @first_over(span, target - 1)
  under = @candidates(span, Band { least: 0, most: target - 1 }) else return over
  kept_under = @kept(under.high)
  if over is some(price) and @kept(price) - target < target - kept_under { return price }

  @first_over(under, kept_under - 1)
}

pub spec fn Country.miss(self, price: Price, target: Int) -> Int {
  max(@keeps(price) - target, target - @keeps(price))
}
