// What the developer keeps of a sale. proceeds.py calculates it with Python's decimal module.
import ./money { Decimals, Percent, Price }

pub type Tax = Percent where it >= 0
pub type Fee = Percent where 0 <= it < 100
pub type TenPlaces = Decimal(10)

// How much of a local currency one unit of the home currency buys.
pub type Rate = TenPlaces where it > 0

// The terms of a sale in one country. `tax` is only the tax that the price includes.
pub data Terms { tax: Tax, fee: Fee, rate: Rate }

// An amount of the home currency, in ten-thousandths. A Decimal couldn't hold what the highest
// price brings at the lowest rate.
pub type Kept = i128 where it >= 0

pub port Proceeds {
  // The search relies on a higher price never keeping less.
  kept(price: Price, decimals: Decimals, terms: Terms) readonly -> Kept
}
