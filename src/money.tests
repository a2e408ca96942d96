import ./fixtures { currency }

test "a price is written with its currency's own decimals" {
  expect currency(each("USD", "EUR", "HUF", "IDR", "TWD", "COP")).write(1500) == "15.00"
  expect currency(each("JPY", "KRW", "CLP", "VND", "ISK", "UGX", "XOF")).write(1500) == "1500"
  expect currency(each("KWD", "BHD", "JOD", "OMR", "TND", "IQD")).write(1500) == "1.500"
  expect currency("CLF").write(1500) == "0.1500"
}

test "a code that ISO 4217 doesn't list gets two decimals" {
  expect currency("QQQ").write(1500) == "15.00"
}

test "a code is three capital letters" {
  expect Currency.of(each("", "jpy", "EURO", "E1R", "€")) is none
}

test "a price reads back as it was written" (price: Price) {
  for code in ["JPY", "USD", "KWD", "CLF"] {
    expect currency(code).read(currency(code).write(price)) == price
  }
}

test "trailing zeros may be left out" {
  expect currency("USD").read("4.9") == 490
  expect currency("KWD").read("2") == 2000
}

test "anything else isn't a price" {
  expect currency("VND").read("49.000") is none
  expect currency("USD").read(each("", ".", "0.00", "-1", "4.999", "4,99", "1e3", "1.2.")) is none
  expect currency("USD").read(each("10000000000000", "99999999999999999999")) is none
}
