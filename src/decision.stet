// Decides one country's prices, the savings that it can display, and the reasons for any change.
import ./best { holds_what_it_can, is_nearest }
import ./claims { Claim, ClaimStep }
import ./constraints { Breach, meets_all }
import ./countries { Country, Quote }
import ./ladder { gives_savings }
import ./money { Price }
import ./plans { Plan, Plans }
import ./policy { Policy }
import ./proceeds { Proceeds, RightAnswers }
import ./savings { really_saves }
import ./search

pub type Status = added | unchanged | changed(from: Quote, reasons: List<Breach>)

// What's decided for one plan.
pub data Rung { quote: Quote, claims: List<Claim>, status: Status }

pub spec fn prices_of(rungs: [Rung]) -> [Price] { rungs.map(rung => rung.quote.price) }

// Whether a plan shows each of its own savings and no other, as the largest whole percentage that's
// true. Whatever the step, no buyer is promised more than they save, or less than she advertises.
spec fn shows_savings(plan: Plan, prices: [Price], price: Price, claims: [Claim]) -> Bool {
  claims.size == plan.savings.size and every index, saving in plan.savings {
    Claim { percent, advertised } = claims[index]
    full = saving.times * prices[saving.versus]
    advertised == saving
      and percent >= saving.percent
      and really_saves(percent, price, full)
      and not really_saves(percent + 1, price, full)
      and every step: ClaimStep {
        figure = claims[index].figure(step)
        figure >= saving.percent and really_saves(figure, price, full)
      }
  }
}

// Whether a status says what became of the current price, with a reason if it changed. Each reason
// has to be true of the old price, beside the other plans' new ones.
spec fn Status.is_true(
  self,
  policy: Policy,
  country: Country,
  chosen: [Price],
  at: Int,
  current: Price?,
) -> Bool {
  opaque

  match self {
    :added => current is none
    :unchanged => current == chosen[at]
    :changed(from, reasons) => current == from.price
      and from.price != chosen[at]
      and from.kept == country.keeps(from.price)
      and not reasons.is_empty()
      and (not country.fixes(policy.plans[at]) or reasons is [:fixed_at(_)])
      and every reason in reasons {
        reason.is_true(policy, country, chosen.with_item_at(at, from.price), at)
      }
  }
}

// Whether all that a rung says is true of the chosen price at this position.
pub spec fn Rung.is_true(
  self,
  policy: Policy,
  country: Country,
  chosen: [Price],
  at: Int,
  current: Price?,
) -> Bool {
  @quote.price == chosen[at]
    and @quote.kept == country.keeps(chosen[at])
    and shows_savings(policy.plans[at], chosen, chosen[at], @claims)
    and @status.is_true(policy, country, chosen, at, current)
}

// Returns a rung for each plan, or fails with an Obstacle.
pub fn decide(policy: Policy, country: Country, current: [Price?]) -> List<Rung> {
  require current.size == policy.plans.size

  claim if succeeds { meets_all(policy, country, prices_of(result)) }

  // It only gives up if no prices meet the constraints.
  claim if fails {
    every prices: List<Price> { not meets_all(policy, country, prices) }
  }

  claim if succeeds {
    every at, rung in result {
      rung.is_true(policy, country, prices_of(result), at, current[at])
    }
  }

  // She never sells below her costs.
  claim if succeeds {
    every at, rung in result {
      if policy.plans[at].floor is some(floor) { country.keeps(rung.quote.price) >= floor.units }
    }
  }

  // A price that she fixed is never moved.
  claim if succeeds {
    every at, rung in result {
      if country.fixed.get(policy.plans[at].name) is some(fixed) { rung.quote.price == fixed }
    }
  }

  // Current prices stay while they meet every constraint.
  claim if meets_all(policy, country, current.filter_map(price => price)) {
    succeeds and every at, rung in result {
      current[at] == rung.quote.price and rung.status is :unchanged
    }
  }

  claim if succeeds {
    holds_what_it_can(policy, country, current, prices_of(result))
      and is_nearest(policy, country, current, prices_of(result))
  }

  chosen = choose(policy, country, current)
  var rungs = List<Rung>()
  for at, price in chosen {
    invariant rungs.size == at
      and every done, rung in rungs { rung.is_true(policy, country, chosen, done, current[done]) }

    rungs.push(Rung {
      quote: country.quote(price),
      claims: claims_for(policy.plans, chosen, at),
      status: status(policy, country, chosen, at, current[at]),
    })
  }

  prove prices_of(rungs) == chosen
  rungs
}

// Nothing calls this. Its claims show that only a wrong answer from Python, or none, can keep
// `decide` from ending with rungs or an Obstacle. So no other panic on the way is ever reached.
pub fn always_decides(policy: Policy, country: Country, current: [Price?]) -> List<Rung> {
  require current.size == policy.plans.size

  claim never panics
  claim terminates

  with Proceeds = RightAnswers {} { decide(policy, country, current) }
}

fn claims_for(plans: Plans, chosen: [Price], at: Size) -> List<Claim> {
  proved require at < chosen.size, chosen.size == plans.size, gives_savings(plans, chosen, at)

  claim shows_savings(plans[at], chosen, chosen[at], result)

  plans[at].savings.map(advertised => Claim {
    percent: advertised.real_percent(chosen[at], chosen[advertised.versus]),
    advertised,
  })
}

fn choose(policy: Policy, country: Country, current: [Price?]) -> List<Price> {
  proved require current.size == policy.plans.size

  claim if succeeds {
    meets_all(policy, country, result)
      and holds_what_it_can(policy, country, current, result)
      and is_nearest(policy, country, current, result)
  } else {
    every prices: List<Price> { not meets_all(policy, country, prices) }
  }

  claim if meets_all(policy, country, current.filter_map(price => price)) {
    succeeds and every at, price in result { current[at] == price }
  }

  listed = current.filter_map(price => price)
  if constraints.are_met(policy, country, listed) { return listed }

  prices = search.best_ladder(policy, country, current)
  if not constraints.are_met(policy, country, prices) {
    panic("the search chose prices that break a constraint")
  }

  prices
}

// The reasons for a change are what the old price would break beside the other plans' new prices.
// If it had to go anyway, a saving that it would miss against those isn't a reason.
fn status(policy: Policy, country: Country, chosen: [Price], at: Size, current: Price?) -> Status {
  proved require at < chosen.size, meets_all(policy, country, chosen)
  proved require if current is some(from) and from != chosen[at] {
    not meets_all(policy, country, chosen.with_item_at(at, from))
  }

  claim result.is_true(policy, country, chosen, at, current)

  from = current else return :added
  if from == chosen[at] { return :unchanged }
  if country.fixes(policy.plans[at]) {
    return :changed(country.quote(from), [:fixed_at(chosen[at])])
  }

  var if_kept = copy chosen
  if_kept[at] = from
  breaches = constraints.breaches(policy, country, if_kept, at)
  if breaches.is_empty() { panic("the search changed a price that could have stayed") }
  on_its_own = breaches.filter(breach => breach is not :saves_too_little(_))
  :changed(country.quote(from), if on_its_own.is_empty() { breaches } else { on_its_own })
}
