// Decides one country's prices, the savings that it can display, and the reasons for any change.
import ./constraints { Breach, meets_all }
import ./countries { Country, Quote }
import ./ladder { Plan }
import ./money { Price }
import ./policy { Policy }
import ./savings { Saving, really_saves }
import ./search

pub type Status = added | unchanged | changed(from: Quote, reasons: List<Breach>)

// A plan can be shown as saving `percent`, which is at least the advertised percentage.
pub data Claim { percent: Int, advertised: Saving }

pub fn Claim.wording(self, policy: Policy) -> Text {
  "Save {@percent}% compared with {@advertised.times} × {policy.plans[@advertised.versus].name}"
}

// What's decided for one plan.
pub data Rung { quote: Quote, claims: List<Claim>, status: Status }

pub spec fn prices_of(rungs: [Rung]) -> [Price] { rungs.map(rung => rung.quote.price) }

// Whether a plan shows each of its own savings and no other, as the largest whole percentage that's
// true, and as no less than she advertises.
spec fn shows_savings(plan: Plan, prices: [Price], price: Price, claims: [Claim]) -> Bool {
  claims.size == plan.savings.size and every index, saving in plan.savings {
    Claim { percent, advertised } = claims[index]
    full = saving.times * prices[saving.versus]
    advertised == saving
      and percent >= saving.percent
      and really_saves(percent, price, full)
      and not really_saves(percent + 1, price, full)
  }
}

// Returns a rung for each plan, or fails with a search.Obstacle.
pub fn decide(policy: Policy, country: Country, current: [Price?]) -> List<Rung> {
  require current.size == policy.plans.size

  claim if succeeds { meets_all(policy, country, prices_of(result)) }

  // It only gives up if no prices meet the constraints.
  claim if fails {
    every prices: List<Price> { not meets_all(policy, country, prices) }
  }

  // What she's told that she keeps is what she does keep.
  claim if succeeds {
    every rung in result { rung.quote.kept == country.keeps(rung.quote.price) }
  }

  // No buyer is promised more than they save.
  claim if succeeds {
    every rung in result {
      every shown in rung.claims {
        really_saves(
          shown.percent,
          rung.quote.price,
          shown.advertised.times * result[shown.advertised.versus].quote.price,
        )
      }
    }
  }

  claim if succeeds {
    every at, rung in result {
      shows_savings(policy.plans[at], prices_of(result), rung.quote.price, rung.claims)
    }
  }

  // Current prices stay while they meet every constraint.
  claim if meets_all(policy, country, current.filter_map(price => price)) {
    succeeds and every at, rung in result {
      current[at] == rung.quote.price and rung.status is :unchanged
    }
  }

  prices = choose(policy, country, current)
  rungs = List.filled_by(prices.size, at => Rung {
    quote: country.quote(prices[at]),
    claims: policy.plans[at].savings.map(advertised => Claim {
      percent: advertised.real_percent(prices[at], prices[advertised.versus]),
      advertised,
    }),
    status: status(policy, country, prices, at, current[at]),
  })

  prove prices_of(rungs) == prices
  rungs
}

fn choose(policy: Policy, country: Country, current: [Price?]) -> List<Price> {
  listed = current.filter_map(price => price)
  if constraints.are_met(policy, country, listed) { return listed }

  prices = search.best_ladder(policy, country, current)
  if not constraints.are_met(policy, country, prices) {
    panic("the search chose prices that break a constraint")
  }

  prices
}

// The reasons for a change are what the old price would break beside the other plans' new prices.
// If it had to go anyway, a saving that it would miss against those isn't a reason.
fn status(policy: Policy, country: Country, chosen: [Price], at: Size, current: Price?) -> Status {
  from = current else return :added
  if from == chosen[at] { return :unchanged }

  var if_kept = copy chosen
  if_kept[at] = from
  breaches = constraints.breaches(policy, country, if_kept, at)
  if breaches.is_empty() { panic("the search changed a price that could have stayed") }
  on_its_own = breaches.filter(breach => breach is not :saves_too_little(_))
  :changed(country.quote(from), if on_its_own.is_empty() { breaches } else { on_its_own })
}
