// What the readers of the setup, the rates and the current list share.
import ./money { Currency, Price }

// A mistake in one of the developer's files. The message doesn't name the file.
pub data Invalid { message: Text }

// What's trimmed from a fixed price, and from a heading that's read. It's the same as what csv's
// `trim_cells` takes from the cells of the rates and the current list.
pub const padding = ascii_set(" \t")

// Reads a current price or a fixed one. If the caller has trimmed it, a refusal quotes `untrimmed`.
pub fn read_price(text: Str, currency: Currency, untrimmed: Str? = none) -> Price {
  claim if succeeds { currency.spells(text, result) }

  given = untrimmed else text
  currency.read(text) else fail Invalid {
    message: "\"{given}\" isn't a price in {currency.code}, which has {currency.decimals} decimals",
  }
}
