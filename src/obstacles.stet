// Why a country has no prices, with the figures that the report gives for it.
import ./countries { Country, Quote, all_prices }
import ./endings { at_or_below }
import ./ladder { Span, has_ladder }
import ./money { Price }
import ./plans { Keep, Plan, Plans }
import ./policy { Band }
import ./savings { Saving }

// Why no ladder meets the constraints. `plan` is a position in the list of plans.
pub data Obstacle { plan: Size, cause: Cause }

pub type Cause =
  // The band falls between two permitted prices, or beyond them all.
  | no_candidate(neighbors: List<Quote>)
  | fixed_under_floor(fixed: Quote, floor: Keep)
  // Even the plan's lowest candidate saves too little against the other plan's highest. That may be
  // held down by savings too, so `earlier` is the plans before this one, with just those savings.
  | no_saving(saving: Saving, lowest: Price, versus_highest: Price, earlier: List<Plan>)

// Returns the permitted prices on either side of a band that holds none.
pub fn neighbors(country: Country, band: Band) -> List<Quote> {
  over = country.first_over(all_prices, band.most)
  under =
    at_or_below(country.endings, if over is some(price) { price - 1 } else { all_prices.high })
  [under, over].filter_map(neighbor => country.quote(try neighbor))
}

// Returns the obstacle at the first plan whose span can't give one of its savings.
pub fn missed_saving(plans: Plans, country: Country, spans: [Span]) -> Obstacle {
  proved require spans.size == plans.size, not has_ladder(plans, country.endings, spans)
  proved require every span in spans { country.allows(span, span.low) }

  highest = ladder.highest(plans, country.endings, spans)
  stuck = highest.size
  lowest = spans[stuck].low
  saving = plans[stuck].savings.first_where(one => one.ceiling(highest[one.versus]) < lowest)
    else panic("only a saving can rule out a plan's lowest candidate")
  Obstacle {
    plan: stuck,
    cause: :no_saving(saving, lowest, highest[saving.versus], plans[..stuck]),
  }
}
