test "a byte-order mark, quotes and spaces don't make a heading her own" {
  expect loss_if_replaced("\u{feff}country, plan ,\"currency\",price,\tclaims\r\n") is none
}

test "a heading that's only like one of the five is her own" {
  expect first_own_column("country,plan,currency,price,Claims\n") == `"Claims"`
  expect first_own_column("country,plan,currency,price,claims, claims\n") == `"claims"`
}

test "a price list needs all four headings" {
  headings = [each("price", ""), each("plan", ""), each("country", ""), each("currency", "")]
  loss = loss_if_replaced(headings.join(",") + each("", ",claims"))
  expect loss == if headings.has("") { :whole_file } else { none }
}

test "a file that's only like a price list isn't one" {
  text = each(
    "\n",
    "\u{feff}",
    `Raise "monthly" in spring`,
    "Country,Plan,Currency,Price\n",
    "country;plan;currency;price\n",
    "Prices\ncountry,plan,currency,price\n",
  )
  expect loss_if_replaced(text) == :whole_file
}

test "a draft's rows can be of any length, but text past its headings is her own" {
  expect loss_if_replaced("country,plan,currency,price\nJapan\n,,,,,\n") is none
  expect loss_if_replaced("country,plan,currency,price\n,,,,,mine\n") == :column("6")
}
