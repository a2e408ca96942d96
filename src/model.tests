// A slow and obvious search, which tries every combination of prices in small generated cases. All
// that it shares with the real one is Python's answer for what a price keeps.
import random
import ./countries { Country, Quote }
import ./fixtures { currency, endings_in }
import ./money { Percent, Price, max_price }
import ./plans { Amount, Plan }
import ./policy { Policy, Tolerance }
import ./proceeds { Proceeds, TenPlaces, Terms }
import ./regions { Region, raise_for_floors }
import ./savings { Saving }

// The prices are in yen, so that an ending is just the end of a number's text.
pub data Case { policy: Policy, country: Country, endings: List<Text> }

// Any more would have too many combinations to try.
pub type PlanCount = Int where 1 <= it <= 6

pub fn generate(seed: u64, plan_count: PlanCount = 3) -> Case {
  var rng = random.new(seed)
  var plans: List<Plan> = [Plan { name: "0", keep: Amount.units(2_0000 + rng.below(1_0000)) }]
  for at in 1..plan_count {
    // Plans after the third are cheaper ones, which have fewer candidates.
    times = if at < 3 { 2 } else { 1 }
    saving = Saving { percent: 10 + rng.below(30), times, versus: rng.below(at) }

    // The target is near the one that just gives the saving, so that the two often conflict.
    share = times * (100 - saving.percent) - 20 + rng.below(40)
    keep = Amount.units(plans[saving.versus].keep.units * share / 100)
    var savings: List<Saving> = [saving]
    if rng.below(3) == 0 { savings.push(Saving { percent: 45, times: 4, versus: 0 }) }
    plans.push(Plan { name: "{at}", keep, savings })
  }

  tolerance = Tolerance { below: Percent(rng.below(25)), above: Percent(rng.below(25)) }
  terms = Terms {
    tax: Percent(rng.below(25)),
    fee: Percent(rng.below(30)),
    rate: TenPlaces(8 + rng.below(8)),
  }

  endings = List.filled_by(1 + rng.below(4), _ => "{rng.below(10)}")
  permitted = endings_in("JPY", endings.map(ending => ending[..]))
  Case {
    policy: Policy { home: currency("USD"), plans, tolerance },
    country: Country { name: "Japan", currency: currency("JPY"), endings: permitted, terms },
    endings,
  }
}

// A case whose country has terms of its own.
pub fn generate_market(seed: u64, plan_count: PlanCount = 3) -> Case {
  var case = generate(seed, plan_count), rng = random.new(~seed)
  for at in 0..plan_count {
    percent = if rng.below(2) == 0 { 1 + rng.below(100) } else { 100 - rng.below(10) }
    floor = Amount.units(case.policy.plans[at].keep.units * percent / 100)
    if rng.below(3) == 0 { case.policy.plans[at].floor = floor }
  }

  if rng.below(4) > 0 {
    own = Tolerance { below: Percent(rng.below(30)), above: Percent(rng.below(30)) }
    tolerance: Tolerance? = if rng.below(2) == 0 { own } else { none }
    asked = 1 + rng.below(200)
    level = raise_for_floors(case.policy.plans, asked)
    case.country.region = Region { name: "asia", asked, level, tolerance }
  }

  // A fixed price is near enough to its target that the savings can often be given.
  for at, plan in copy case.policy.plans {
    near = case.target(at) * (60 + rng.below(80)) / 100
    if rng.below(4) == 0 { case.country.fixed[plan.name] = case.first_to_keep(near) }
  }

  case
}

fn Case.has_ending(self, price: Price) -> Bool {
  @endings.any(ending => "{price}".ends_with(ending))
}

fn Case.first_to_keep(self, amount: Int) -> Price {
  var price: Price = 1
  while not @has_ending(price) or Proceeds.kept(price, 0, @country.terms) < amount { price += 1 }
  price
}

fn scaled(plan: Plan, level: Int) -> Int { (plan.keep.units * level).ceil_div(100) }

fn is_cramped(plan: Plan, level: Int) -> Bool {
  plan.floor is some(floor) and (scaled(plan, level) - floor.units) * 10 < floor.units
}

// It raises the level for itself, from the one that was asked for.
fn Case.target(self, at: Size) -> Int {
  var level: Int = @country.region?.asked else 100
  while level < 100 and @policy.plans.any(plan => is_cramped(plan, level)) { level += 1 }
  scaled(@policy.plans[at], level)
}

fn Case.candidates(self, at: Size) -> List<Quote> {
  plan = @policy.plans[at]
  quotes: List<Quote> = match @country.fixed.get(plan.name) {
    some(price) => [Quote { price, kept: Proceeds.kept(price, 0, @country.terms) }]
    none => @within_tolerance(at)
  }

  floor = plan.floor else return quotes
  quotes.filter(quote => quote.kept >= floor.units)
}

fn Case.within_tolerance(self, at: Size) -> List<Quote> {
  target = @target(at)
  tolerance = @country.region?.tolerance else @policy.tolerance
  var found = List<Quote>()
  for price in 1..=max_price {
    if not @has_ending(price) { continue }
    kept = Proceeds.kept(price, 0, @country.terms)
    gain = (kept - target) * 1_000_000

    // A higher price never keeps less, as `higher_never_keeps_less` proves.
    if gain > target * tolerance.above.units { break }
    if gain >= -target * tolerance.below.units { found.push(Quote { price, kept }) }
  }

  found
}

pub fn Case.no_prices(self) -> List<Price?> { @policy.plans.map(_ => none) }

// Most are candidates, though not always ones that go together. A few are missing or arbitrary.
pub fn Case.current_prices(self, seed: u64) -> List<Price?> {
  var rng = random.new(seed)
  List.filled_by(@policy.plans.size, at => match rng.below(8) {
    0 => none
    1 => Price.of(rng.below(100))
    else => rng.choice(@candidates(at))?.price
  })
}

// The quotes may be for just the first few plans.
fn Case.has_savings(self, quotes: [Quote]) -> Bool {
  for at, plan in @policy.plans[..quotes.size] {
    for saving in plan.savings {
      full = quotes[saving.versus].price * saving.times
      if quotes[at].price * 100 > full * (100 - saving.percent) { return false }
    }
  }

  true
}

// Lower is better: whether each plan changes, the worst new miss in millionths of its target, and
// then each new price's miss and amount.
fn Case.rank(self, quotes: [Quote], current: [Price?]) -> List<Int> {
  var changes = List<Int>(), worst = 0, in_turn = List<Int>()
  for at, quote in quotes {
    stays = current[at] == quote.price
    changes.push(if stays { 0 } else { 1 })
    if stays or @country.fixed.has(@policy.plans[at].name) { continue }
    target = @target(at)
    miss = Int(quote.kept - target).abs()
    worst = max(worst, (miss * 1_000_000).ceil_div(target))
    in_turn.extend([miss, quote.price])
  }

  changes + [worst] + in_turn
}

pub fn Case.best(self, current: [Price?]) -> List<Price>? {
  var ladders: List<List<Quote>> = [[]]
  for at in 0..@policy.plans.size {
    candidates = @candidates(at)
    ladders = ladders
      .flat_map(earlier => candidates.map(quote => earlier + [quote]))
      .filter(quotes => @has_savings(quotes))
  }

  best = try ladders.min_by(quotes => @rank(quotes, current))
  best.map(quote => quote.price)
}
