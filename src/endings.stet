// Permitted price endings, and finding the prices that have one.
import ./money { Currency, Price, max_price }

// The prices that leave this remainder. In dollars, "9.99" is 999 of every 1000 cents.
pub data Ending { remainder: Int, period: Int } where 0 <= remainder < period <= max_price + 1

// Reads the last digits of a price, such as ".99" or "9.99". An ending with no point is that of a
// whole amount, so in rupees "99" is the same as "99.00".
pub fn Ending.read(text: Str, currency: Currency) -> Ending? {
  (whole, after_point) = text.cut('.')
  fraction: Text = after_point else "0".repeat(currency.decimals)
  if text.is_empty() or fraction.size != currency.decimals { return none }
  digits = "{whole}{fraction}"
  remainder = try digits.parse_digits(10)
  period = try 10.checked_pow(digits.size)
  if period > max_price + 1 { return none }
  Ending { remainder, period }
}

pub spec fn has_ending(endings: [Ending], price: Int) -> Bool {
  any ending in endings { price % ending.period == ending.remainder }
}

pub fn permits(endings: [Ending], price: Price) -> Bool {
  claim result == has_ending(endings, price)

  endings.any(ending => price % ending.period == ending.remainder)
}

// Returns the highest permitted price that's no more than the limit.
pub fn at_or_below(endings: [Ending], limit: Size) -> Price? {
  require limit <= max_price

  claim if result is some(found) { has_ending(endings, found) and found <= limit }
  claim every price: Price {
    if has_ending(endings, price) and price <= limit { result is some(found) and price <= found }
  }

  endings.filter_map(ending => Price.of(ending.at_or_below(limit))).max()
}

// Returns the lowest permitted price that's more than the limit.
pub fn above(endings: [Ending], limit: Size) -> Price? {
  require limit <= max_price

  claim if result is some(found) { has_ending(endings, found) and found > limit }
  claim every price: Price {
    if has_ending(endings, price) and price > limit { result is some(found) and price >= found }
  }

  endings.filter_map(ending => Price.of(ending.at_or_below(limit) + ending.period)).min()
}

// Returns a permitted price that's next to the middle of a range, for a bisection to try.
pub fn midway(endings: [Ending], low: Size, high: Size) -> Price? {
  require high <= max_price

  claim if result is some(found) { has_ending(endings, found) and low <= found <= high }
  claim every price: Price {
    if has_ending(endings, price) and low <= price <= high { result is not none }
  }

  if low > high { return none }
  middle = (low + high) / 2
  if at_or_below(endings, middle) is some(price) and price >= low { return price }
  price = try above(endings, middle)
  if price <= high { price } else { none }
}

// The answer is negative if the limit is less than the remainder.
fn Ending.at_or_below(self, limit: Size) -> Int { limit - (limit - @remainder).floor_mod(@period) }
