// Currencies, and how a price is read and written in each.
import messages

// Fifteen digits are as many as a spreadsheet keeps.
pub const max_price = 999_999_999_999_999

// A count of a currency's smallest unit, so 499 is 4.99 in euros and 499 in yen.
pub type Price = Int where 1 <= it <= max_price

pub type Percent = Decimal(4)

pub const hundred_percent = 100_0000  // in a Percent's units

pub type Decimals = Int where 0 <= it <= 4

pub type Currency { pub readonly code: Text, pub readonly decimals: Decimals }

// Returns none unless the code is three capital letters. The decimals are those of ISO 4217.
pub fn Currency.of(code: Str) -> Currency? {
  if not messages.is_currency_code(code) or code != code.upper_ascii() { return none }
  decimals = Decimals.of(messages.decimal_places(code))
    else panic("ISO 4217 gives no currency more than four decimals")
  Currency { code, decimals }
}

// Writes a price with exactly this currency's number of decimals.
pub fn Currency.write(self, price: Price) -> Text {
  claim result == fixed_point_text(price, @decimals)

  match @decimals {
    0 => Whole.units(price).text()
    1 => Tenths.units(price).text()
    2 => Hundredths.units(price).text()
    3 => Thousandths.units(price).text()
    else => TenThousandths.units(price).text()
  }
}

type Whole = Decimal(0)
type Tenths = Decimal(1)
type Hundredths = Decimal(2)
type Thousandths = Decimal(3)
type TenThousandths = Decimal(4)

// Whether a text's digits, on either side of any point, come to exactly this price.
pub spec fn Currency.spells(self, text: [u8], price: Price) -> Bool {
  opaque

  (whole, after_point) = text.cut('.')
  fraction = after_point else []
  (whole + fraction).all(byte => '0' <= byte <= '9')
    and fraction.size <= @decimals
    and price == value_of_digits(whole + fraction, 10) * 10.power(@decimals - fraction.size)
}

// Reads a price such as "4.99". A spreadsheet drops trailing zeros, so it may have too few
// decimals. Too many are refused even if they're zeros, since "49.000" dong may mean 49,000.
pub fn Currency.read(self, text: Str) -> Price? {
  claim if result is some(price) { @spells(text, price) }

  (whole, after_point) = text.cut('.')
  fraction = after_point else ""
  if whole.is_empty() or fraction.size > @decimals { return none }
  digits = "{whole}{fraction.pad_end(@decimals, '0')}"
  proof zeros_multiply(whole.bytes + fraction.bytes, @decimals - fraction.size)
  Price.of(try digits.parse_digits(10))
}

proof fn zeros_multiply(digits: [u8], count: Int) {
  require count >= 0

  claim value_of_digits(digits + repeated_byte('0', count), 10)
    == value_of_digits(digits, 10) * 10.power(count)

  if count > 0 { zeros_multiply(digits, count - 1) }
}

proof fn digits_join(front: [u8], back: [u8]) {
  claim value_of_digits(front + back, 10)
    == value_of_digits(front, 10) * 10.power(back.size) + value_of_digits(back, 10)

  if back.size > 0 { digits_join(front, back[..back.size - 1]) }
}

// A saved price is the same price when it's next read.
pub proof fn reads_back(currency: Currency, price: Price) {
  claim currency.read(currency.write(price)) == price

  unit = 10.power(currency.decimals)
  number_reads_back(price / unit, 0)
  number_reads_back(price % unit, currency.decimals)
  text = fixed_point_text(price, currency.decimals)
  if currency.decimals == 0 { return }

  (whole, fraction) = (decimal(price / unit), zero_padded(price % unit, currency.decimals))
  digits_join(whole, fraction)
  prove fraction.size == currency.decimals by { cases currency.decimals }
  prove text.cut('.').0 == whole and text.cut('.').1 == fraction
  prove fraction.char_count() == fraction.size
  prove fraction.pad_end(currency.decimals, '0') == fraction
}
