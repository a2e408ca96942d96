import ./fixtures { setup_text, with_step }
import ./rates

fn countries_in(text: Str) -> List<Country> {
  setup = read(text)
  setup.countries(rates.read("currency,rate\nJPY,150\n", setup.policy.home, setup.currency_codes()))
}

// Returns the message for the setup with this edit.
fn refusal(from: Str, to: Str, text: Str = setup_text) -> Text {
  _ = countries_in(text.replace(from, to)) catch e { return e.message }
  "accepted"
}

test "plans and the tolerance are read" {
  policy = read(setup_text).policy
  expect policy.tolerance == Tolerance { below: 6, above: 10 }
  expect policy.plans[1]
    == Plan { name: "yearly", keep: 34, savings: [Saving { percent: 30, times: 12, versus: 0 }] }
}

test "tax that's added at checkout costs nothing, and a country can have its own fee" {
  expect countries_in(setup_text).map(country => country.terms)
    == [Terms { tax: 0, fee: 15, rate: 1 }, Terms { tax: 10, fee: 30, rate: 150 }]
}

test "parts that don't go together are refused" {
  expect refusal("yearly", "monthly") == "monthly is listed twice"
  expect refusal("United States", "Japan") == "Japan is listed twice"
  expect refusal(`"versus": "monthly"`, `"versus": "yearly"`)
    == "yearly is compared with yearly, which isn't an earlier plan"
  expect refusal("JPY", "yen") == `"yen" isn't a currency code, such as EUR`
  expect refusal("JPY", "KRW") == "Japan uses KRW, which has no exchange rate"
  expect refusal(`"00", "80"`, "") == "JPY has no permitted endings"
  expect refusal(`"JPY":`, `"KRW":`) == "JPY has no permitted endings"
  expect refusal(`"80"`, `".99"`) == `".99" can't end a price in JPY, which has 0 decimals`
}

test "a value that's out of range or misspelled is refused, with its line" {
  (from, to, line) = each(
    (": 15", ": 100", 3),
    (": 6,", ": 100,", 4),
    ("4.25", "0", 6),
    (": 12", ": 0", 7),
    (": 30,", ": 30.5,", 7),
    (": 8,", ": -8,", 11),
    ("tax_in_price", "tax_included", 11),
    ("Japan", "Japan ", 12),
    ("Japan", `Ja\npan`, 12),
  )
  expect refusal(from, to).starts_with("line {line}: ")
    and refusal(from, to).count("line {line}") == 1
}

test "endings that the strict decoder refuses only matter if they're used" {
  odd = each(`{"a": 1, "a": 2}`, "[".repeat(20_000) + "]".repeat(20_000))
  expect refusal(`"USD":`, `"RUB": ` + odd + `, "USD":`) == "accepted"
  expect refusal(`[".99"]`, odd) == "the endings for USD must be a list, with each one in quotes"
}

test "unused endings hide no other mistake" {
  text = setup_text.replace(`"USD":`, `"RUB": {"a": 1, "a": 2}, "USD":`)
  (from, to) = each(
    (": 12", ": 12.0"),
    ("tax_in_price", "tax_included"),
    ("Japan", `Ja\ud800pan`),
    (`"JPY":`, `"JPY": ["9"], "JPY":`),
    (`"tax_percent": 10`, `"tax_percent": 10, "tax_percent": 8`),
    (`"tax_percent": 10`, `"tax_percent": 10, "fixed": null`),
  )
  expect refusal(from, to, text) == refusal(from, to) and refusal(from, to) != "accepted"
}

test "a damaged setup doesn't cause a panic" (position: u16, damage: Char) {
  text = each(setup_text, markets_text)
  at = Int(position) % text.size
  _ = countries_in("{text[..at]}{damage}{text[at + 1..]}") catch _ {}
}

const markets_text = `
  {
    "home_currency": "USD",
    "store_fee_percent": 15,
    "tolerance": {"below_percent": 6, "above_percent": 10},
    "plans": [{"name": "monthly", "keep": 4.25}, {"name": "yearly", "keep": 34}],
    "regions": [
      {"name": "spare", "level_percent": 120, "tolerance": {"below_percent": 7, "above_percent": 9}},
      {"name": "asia", "level_percent": 80}
    ],
    "endings": {"USD": [".99"], "JPY": ["00", "80"]},
    "countries": [
      {"name": "United States", "currency": "USD", "tax_percent": 0, "fixed": {"yearly": "29.99"}},
      {"name": "Japan", "currency": "JPY", "tax_percent": 10, "region": "asia"}
    ]
  }
  `

test "a country has the region that it names" {
  expect countries_in(markets_text).map(country => country.region)
    is [none, some(Region { name: "asia", asked: 80, level: 80, tolerance: none })]
  moved = countries_in(markets_text.replace(`"region": "asia"`, `"region": "spare"`))
  expect moved[1].region?.tolerance == Tolerance { below: 7, above: 9 }
}

test "a mistake in a region is refused, even if no country uses it" {
  (from, to) = each(
    ("120", "0"),
    ("120", "201"),
    ("120", "40.5"),
    (": 7,", ": 100,"),
    (": 9", ": -1"),
    ("spare", ""),
    ("spare", "spare "),
    ("spare", `sp\nare`),
  )
  expect refusal(from, to, markets_text).starts_with("line 7: ")
}

test "a level can be at either end of its range" {
  expect refusal("120", each("1", "200"), markets_text) == "accepted"
}

test "a region that's repeated or unknown is refused by name" {
  expect refusal("spare", "asia", markets_text) == "asia is listed twice"
  expect refusal(`"region": "asia"`, `"region": "Asia"`, markets_text)
    == `Japan is in "Asia", which isn't a listed region`
}

test "a floor is above zero, no more than keep, and has up to four decimals" {
  expect refusal("4.25", `4.25, "floor": ` + each("0.0001", "4.25")) == "accepted"
  expect refusal("4.25", `4.25, "floor": ` + each("0", "-1", "1.00001")).starts_with("line 6: ")
  expect refusal("4.25", `4.25, "floor": 4.2501`) == "monthly has a floor that's more than its keep"
}

test "a fixed price is read as a current one is" {
  text = markets_text.replace(`".99"`, `".90"`).replace("29.99", each("29.90", "29.9", ` 29.90\t`))
  [us, japan] = countries_in(text) else panic("there are two countries")
  expect us.fixed.keys() == ["yearly"] and us.fixed.values() == [2990] and japan.fixed.is_empty()
}

test "a fixed price that won't do is refused, with its country and its plan" {
  (price, problem) = each(
    (`"30"`, "30.00 doesn't have a permitted ending"),
    (`"29.990"`, `"29.990" isn't a price in USD, which has 2 decimals`),
    (`"0"`, `"0" isn't a price in USD, which has 2 decimals`),
    (`""`, `"" isn't a price in USD, which has 2 decimals`),
    ("29.99", "it must be text, in quotes"),
    ("null", "it must be text, in quotes"),
  )
  expect refusal(`"29.99"`, price, markets_text)
    == "the fixed price of yearly in United States: {problem}"
}

test "a price can't be fixed for an unknown plan, or twice" {
  expect refusal(`"yearly":`, `"weekly":`, markets_text)
    == "the fixed price of weekly in United States: the setup has no such plan"
  expect refusal(`"yearly":`, `"yearly": "9.99", "yearly":`, markets_text).starts_with("line 12: ")
}

test "the claims' step is from 1 to 25, and 1 if it's left out" {
  step = each(1..=25)
  expect read(with_step(setup_text, "{step}")).claim_step() == step
    and read(setup_text).claim_step() == 1
}

test "any other step is refused, with the field's name" {
  step = each("0", "26", "-5", "2.5", "0.5", "1e400", "99999999999999999999", `"5"`)
  expect refusal(setup_text, with_step(setup_text, step)).contains("claim_step_percent")
}
