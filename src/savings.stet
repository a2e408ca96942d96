// Advertised savings, such as "save 30% against 12 × monthly", in exact arithmetic.
import ./money { Price, max_price }

pub type Times = Int where it >= 1
pub type WholePercent = Int where 1 <= it <= 99

// A plan has to cost at least `percent` less than `times` purchases of another plan, whose position
// in the list of plans is `versus`.
pub data Saving { percent: WholePercent, times: Times, versus: Size }

// Whether a buyer who pays `price` in place of `full` saves at least this percentage of it.
pub spec fn really_saves(percent: Int, price: Int, full: Int) -> Bool {
  (full - price) * 100 >= percent * full
}

// Returns the largest whole percentage that can truthfully be claimed.
pub fn Saving.real_percent(self, price: Price, versus_price: Price) -> Int {
  claim really_saves(result, price, @times * versus_price)
  claim not really_saves(result + 1, price, @times * versus_price)

  full = i128(@times) * versus_price
  Int(((full - price) * 100).floor_div(full))
}

// Returns the most that the plan can cost and still give the advertised saving.
pub fn Saving.ceiling(self, versus_price: Price) -> Size {
  claim result <= max_price
  claim every price: Price {
    (price <= result) == really_saves(@percent, price, @times * versus_price)
  }

  full = i128(@times) * versus_price
  Int(min(full * (100 - @percent) / 100, max_price))
}
