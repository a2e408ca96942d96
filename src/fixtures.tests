// Values that several modules' tests share.
import ./endings { Ending }
import ./money { Currency }

pub fn currency(code: Str) -> Currency { Currency.of(code) else panic("not a currency code") }

pub fn endings_in(code: Str, texts: [Str]) -> List<Ending> {
  texts.map(text => Ending.read(text, currency(code)) else panic("not an ending"))
}
