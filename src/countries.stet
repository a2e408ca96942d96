// A country's candidate prices. They're found by bisection and never listed, since a short ending
// in a weak currency can permit billions of them.
import ./endings { Ending, at_or_below }
import ./ladder { Span, Target }
import ./money { Currency, Price, max_price }
import ./policy { Band }
import ./proceeds { Kept, Proceeds, Terms }

pub data Country { name: Text, currency: Currency, endings: List<Ending>, terms: Terms }

// A price, and what the developer keeps of it today.
pub data Quote { price: Price, kept: Kept }

pub const all_prices = Span { low: 1, high: max_price }

pub fn Country.quote(self, price: Price) -> Quote { Quote { price, kept: @kept(price) } }

fn Country.kept(self, price: Price) -> Kept { Proceeds.kept(price, @currency.decimals, @terms) }

// Returns the lowest permitted price in the span that passes. All higher ones have to pass too.
pub fn Country.first_price(self, span: Span, passes: fn(Price) -> Bool) -> Price? {
  var found: Price? = none
  var too_low: Size = span.low - 1, limit: Size = span.high
  while too_low < limit {
    middle = (too_low + limit + 1) / 2
    if at_or_below(@endings, middle) is some(price) and price > too_low and passes(price) {
      found = price
      limit = price - 1
    } else {
      too_low = middle
    }
  }

  found
}

// Narrows a span to the permitted prices that keep an amount in the band, if there are any.
pub fn Country.candidates(self, span: Span, band: Band) -> Span? {
  low = try @first_price(span, price => @kept(price) >= band.least)
  too_high = @first_price(Span { ..span, low }, price => @kept(price) > band.most)
  high = try at_or_below(@endings, if too_high is some(price) { price - 1 } else { span.high })
  if low <= high { Span { low, high } } else { none }
}

// Returns the permitted price in the span that keeps the nearest amount to the target. Of several
// that are equally near, it's the cheapest.
pub fn Country.nearest(self, span: Span, target: Target) -> Price? {
  over = @first_price(span, price => @kept(price) >= target.units)
  under = @candidates(span, Band { least: 0, most: target.units - 1 }) else return over
  kept_under = @kept(under.high)
  if over is some(price) and @kept(price) - target.units < target.units - kept_under {
    return price
  }

  @first_price(under, price => @kept(price) >= kept_under)
}
