// What the developer keeps of a sale. proceeds.py calculates it with Python's decimal module.
import ./money { Decimals, Percent, Price, hundred_percent, max_price }

pub type Tax = Percent where it >= 0
pub type Fee = Percent where 0 <= it < 100
pub type TenPlaces = Decimal(10)

// How much of a local currency one unit of the home currency buys.
pub type Rate = TenPlaces where it > 0

// The terms of a sale in one country. `tax` is only the tax that the price includes.
pub data Terms { tax: Tax, fee: Fee, rate: Rate }

// An amount of the home currency, in ten-thousandths. A Decimal couldn't hold what the highest
// price brings at the lowest rate.
pub type Kept = i128 where it >= 0

pub port Proceeds {
  // Nothing can be proved about Python, so each answer is checked, and a wrong one stops the run.
  kept(price: Price, decimals: Decimals, terms: Terms) readonly -> Kept
    guarded claim result == right_answer(price, decimals, terms)
}

// Stands in for a Python that never fails, in proofs.
pub data RightAnswers {}

pub RightAnswers is Proceeds {
  fn kept(self, price: Price, decimals: Decimals, terms: Terms) -> Kept {
    right_answer(price, decimals, terms)
  }
}

// What a claim means by the amount that a price keeps.
pub spec fn amount_kept(price: Price, decimals: Decimals, terms: Terms) -> Int {
  opaque

  claim result >= 0

  tax = half_up(price * terms.tax.units, terms.tax.units + hundred_percent)
  fee = half_up((price - tax) * terms.fee.units, hundred_percent)
  (price - tax - fee) * 10.power(14 - decimals) / terms.rate.units
}

spec fn half_up(top: Int, bottom: Int) -> Int {
  require bottom > 0

  (2 * top + bottom) / (2 * bottom)
}

// Python's calculation, in whole numbers.
fn right_answer(price: Price, decimals: Decimals, terms: Terms) -> Kept {
  claim result == amount_kept(price, decimals, terms)
  claim never panics

  without_tax = less_share(price, terms.tax.units, i128(terms.tax.units) + hundred_percent)
  payout = less_share(without_tax, terms.fee.units, hundred_percent)
  payout * scale(decimals) / terms.rate.units
}

// Takes away `part / whole` of an amount, with that share rounded half up.
fn less_share(amount: Size, part: Int, whole: i128) -> Size {
  require amount <= max_price, 0 <= part < whole <= i128(Int.max_value()) + hundred_percent
  claim result <= amount

  Int(amount - (2 * i128(amount) * part + whole) / (2 * whole))
}

// A Kept has four decimals and a Rate has ten.
fn scale(decimals: Decimals) -> Int { 10.pow(14 - decimals) }

// The search bisects, so it relies on this.
pub proof fn higher_never_keeps_less(low: Price, high: Price, decimals: Decimals, terms: Terms) {
  require low <= high

  about amount_kept(low, decimals, terms), amount_kept(high, decimals, terms)
  claim amount_kept(low, decimals, terms) <= amount_kept(high, decimals, terms)
}
