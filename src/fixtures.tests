// Values that several modules' tests share.
import ./money { Currency }

pub fn currency(code: Str) -> Currency { Currency.of(code) else panic("not a currency code") }
