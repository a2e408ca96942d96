import ./fixtures { OwnColumn, currency, with_own_columns }

fn refusal(rows: Str) -> Text? {
  _ = read("currency,rate\n{rows}", currency("USD"), ["EUR"]) catch e { return e.message }
  none
}

test "the home currency needs no row" {
  rates = read("currency,rate\nEUR, 0.92\n", currency("USD"), ["EUR"])
  expect rates.size == 2 and rates.get("EUR") == 0.92 and rates.get("USD") == 1
  expect refusal("USD,1.00") is none
}

test "mistakes are refused" {
  expect refusal("EUR,1\nEUR,2") == "EUR has two rates"
  expect refusal("USD,1.09") == "USD is the home currency, so its rate must be 1"
  expect refusal(each("EUR,0", "EUR,-1", "EUR,", "EUR,NaN", "EUR,0,92", "EUR,0.12345678901"))
      is some(message)
    and message.contains("line 2")
}

test "columns are found by name, however a spreadsheet has saved them" {
  text = "\u{feff}date, rate ,currency\r\n,,\r\ntoday, 0.92 , EUR \r\n"
  expect read(text, currency("USD"), ["EUR"]).get("EUR") == 0.92
  expect read(each("code,rate\nEUR,1", "currency,price\nEUR,1"), currency("USD"), [
    "EUR",
  ]) fails Invalid { .. }
}

test "extra columns change no rate" (extras: List<OwnColumn>) {
  text = with_own_columns([["currency", "rate"], ["RUB", "N/A"], ["EUR", "0.92"]], extras)
  rates = read(text, currency("USD"), ["EUR"])
  expect rates.size == 2 and rates.get("EUR") == 0.92 and rates.get("USD") == 1
}

test "damaged CSV is refused, even in a row that isn't used" {
  expect refusal("EUR,1\n" + each(`RUB,"9`, `RUB,9"`, "RUB", "RUB,9,0")) is some(message)
    and message.contains("on line 3")
}

test "an extra column's text can be of any length" {
  text = "currency,rate,note\nEUR,0.92," + "x".repeat(2_000_000)
  expect read(text, currency("USD"), ["EUR"]).get("EUR") == 0.92
}
