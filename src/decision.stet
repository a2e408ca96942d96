// Decides one country's prices, the savings that it can display, and the reasons for any change.
import ./constraints { Breach, meets_all }
import ./countries { Country, Quote }
import ./money { Price }
import ./policy { Policy }
import ./savings { Saving, really_saves }
import ./search

pub type Status = added | unchanged | changed(from: Quote, reasons: List<Breach>)

// A plan can be shown as saving `percent`, which is at least the advertised percentage.
pub data Claim { percent: Int, advertised: Saving }

pub fn Claim.wording(self, policy: Policy) -> Text {
  "Save {@percent}% compared with {@advertised.times} × {policy.plans[@advertised.versus].name}"
}

// What's decided for one plan.
pub data Rung { quote: Quote, claims: List<Claim>, status: Status }

// Returns a rung for each plan, or fails with a search.Obstacle.
pub fn decide(policy: Policy, country: Country, current: [Quote?]) -> List<Rung> {
  require current.size == policy.plans.size

  claim if succeeds {
    meets_all(policy, country.endings, result.map(rung => rung.quote))
  }

  // No buyer is promised more than they save.
  claim if succeeds {
    every rung in result {
      every shown in rung.claims {
        really_saves(
          shown.percent,
          rung.quote.price,
          shown.advertised.times * result[shown.advertised.versus].quote.price,
        )
      }
    }
  }

  // Current prices stay while they meet every constraint.
  claim if meets_all(policy, country.endings, current.filter_map(quote => quote)) {
    succeeds
      and every at, rung in result { current[at] == rung.quote and rung.status is :unchanged }
  }

  quotes = choose(policy, country, current)
  List.filled_by(quotes.size, at => Rung {
    quote: quotes[at],
    claims: policy.plans[at].savings.map(advertised => Claim {
      percent: advertised.real_percent(quotes[at].price, quotes[advertised.versus].price),
      advertised,
    }),
    status: status(policy, country, quotes, at, current[at]),
  })
}

fn choose(policy: Policy, country: Country, current: [Quote?]) -> List<Quote> {
  listed = current.filter_map(quote => quote)
  if constraints.are_met(policy, country.endings, listed) { return listed }

  prices = search.best_ladder(policy, country, current.map(quote => quote?.price))
  quotes = prices.map(price => country.quote(price))

  // Nothing is proved about Python, whose answers steered the search.
  if not constraints.are_met(policy, country.endings, quotes) {
    panic("the search chose prices that break a constraint")
  }

  quotes
}

// The reasons for a change are what the old price would break beside the other plans' new prices.
// If it had to go anyway, a saving that it would miss against those isn't a reason.
fn status(policy: Policy, country: Country, chosen: [Quote], at: Size, current: Quote?) -> Status {
  from = current else return :added
  if from.price == chosen[at].price { return :unchanged }

  var if_kept = copy chosen
  if_kept[at] = from
  breaches = constraints.breaches(policy, country.endings, if_kept, at)
  if breaches.is_empty() { panic("the search changed a price that could have stayed") }
  on_its_own = breaches.filter(breach => breach is not :saves_too_little(_))
  :changed(from, if on_its_own.is_empty() { breaches } else { on_its_own })
}
