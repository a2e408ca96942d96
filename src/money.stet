// Currencies, and how a price is read and written in each.
import messages

// Fifteen digits are as many as a spreadsheet keeps.
pub const max_price = 999_999_999_999_999

// A count of a currency's smallest unit, so 499 is 4.99 in euros and 499 in yen.
pub type Price = Int where 1 <= it <= max_price

pub type Percent = Decimal(4)

pub type Decimals = Int where 0 <= it <= 4

pub type Currency { pub readonly code: Text, pub readonly decimals: Decimals }

// Returns none unless the code is three capital letters. The decimals are those of ISO 4217.
pub fn Currency.of(code: Str) -> Currency? {
  if not messages.is_currency_code(code) or code != code.upper_ascii() { return none }
  decimals = Decimals.of(messages.decimal_places(code))
    else panic("ISO 4217 gives no currency more than four decimals")
  Currency { code, decimals }
}

// Writes a price with exactly this currency's number of decimals.
pub fn Currency.write(self, price: Price) -> Text {
  claim result == fixed_point_text(price, @decimals)

  match @decimals {
    0 => Whole.units(price).text()
    1 => Tenths.units(price).text()
    2 => Hundredths.units(price).text()
    3 => Thousandths.units(price).text()
    else => TenThousandths.units(price).text()
  }
}

type Whole = Decimal(0)
type Tenths = Decimal(1)
type Hundredths = Decimal(2)
type Thousandths = Decimal(3)
type TenThousandths = Decimal(4)

// Reads a price such as "4.99". A spreadsheet drops trailing zeros, so it may have too few
// decimals. Too many are refused even if they're zeros, since "49.000" dong may mean 49,000.
pub fn Currency.read(self, text: Str) -> Price? {
  (whole, after_point) = text.cut('.')
  fraction = after_point else ""
  if whole.is_empty() or fraction.size > @decimals { return none }
  digits = "{whole}{fraction.pad_end(@decimals, '0')}"
  Price.of(try digits.parse_digits(10))
}
