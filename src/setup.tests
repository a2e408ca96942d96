import ./rates
import ./samples {
  SampleRegion, SampleSetup, SampleTolerance, japan, monthly, plan, two_countries, us, yearly,
}

fn countries_in(text: Str) -> List<Country> {
  setup = read(text)
  setup.countries(rates.read("currency,rate\nJPY,150\n", setup.policy.home, setup.currency_codes()))
}

fn message_for(text: Str) -> Text {
  _ = countries_in(text) catch e { return e.message }
  "accepted"
}

// Returns the message for a setup whose text has this slip.
fn refusal(from: Str, to: Str, setup: SampleSetup = two_countries) -> Text {
  message_for(setup.text().replace(from, to))
}

test "plans and the tolerance are read" {
  policy = read(two_countries.text()).policy
  expect policy.tolerance == Tolerance { below: 6, above: 10 }
  expect policy.plans[1]
    == Plan { name: "yearly", keep: 34, savings: [Saving { percent: 30, times: 12, versus: 0 }] }
}

test "tax that's added at checkout costs nothing, and a country can have its own fee" {
  expect countries_in(two_countries.text()).map(country => country.terms)
    == [Terms { tax: 0, fee: 15, rate: 1 }, Terms { tax: 10, fee: 30, rate: 150 }]
}

test "parts that don't go together are refused" {
  expect refusal("yearly", "monthly") == "monthly is listed twice"
  expect refusal("United States", "Japan") == "Japan is listed twice"
  expect refusal(`"versus": "monthly"`, `"versus": "yearly"`)
    == "yearly is compared with yearly, which isn't an earlier plan"
  expect refusal("JPY", "yen") == `"yen" isn't a currency code, such as EUR`
  expect refusal("JPY", "KRW") == "Japan uses KRW, which has no exchange rate"
  expect refusal(`"00", "80"`, "") == "JPY has no permitted endings"
  expect refusal(`"JPY":`, `"KRW":`) == "JPY has no permitted endings"
  expect refusal(`"80"`, `".99"`) == `".99" can't end a price in JPY, which has 0 decimals`
}

test "a value that's out of range or misspelled is refused, with its line" {
  (from, to, line) = each(
    (": 15", ": 100", 3),
    (": 6,", ": 100,", 4),
    ("4.25", "0", 6),
    (": 12", ": 0", 7),
    (": 30,", ": 30.5,", 7),
    (": 8,", ": -8,", 11),
    ("tax_in_price", "tax_included", 11),
    ("Japan", "Japan ", 12),
    ("Japan", `Ja\npan`, 12),
  )
  expect refusal(from, to).starts_with("line {line}: ")
    and refusal(from, to).count("line {line}") == 1
}

test "endings that the strict decoder refuses only matter if they're used" {
  odd = each(`{"a": 1, "a": 2}`, "[".repeat(20_000) + "]".repeat(20_000))
  expect message_for(two_countries.with_endings("RUB", odd).text()) == "accepted"
  expect message_for(two_countries.with_endings("USD", odd).text())
    == "the endings for USD must be a list, with each one in quotes"
}

test "unused endings hide no other mistake" {
  setup = two_countries.with_endings("RUB", `{"a": 1, "a": 2}`)
  (from, to) = each(
    (": 12", ": 12.0"),
    ("tax_in_price", "tax_included"),
    ("Japan", `Ja\ud800pan`),
    (`"JPY":`, `"JPY": ["9"], "JPY":`),
    (`"tax_percent": 10`, `"tax_percent": 10, "tax_percent": 8`),
    (`"tax_percent": 10`, `"tax_percent": 10, "fixed": null`),
  )
  expect refusal(from, to, setup) == refusal(from, to) and refusal(from, to) != "accepted"
}

test "a damaged setup doesn't cause a panic" (position: u16, damage: Char) {
  text = each(two_countries, markets).text()
  at = Int(position) % text.size
  _ = countries_in("{text[..at]}{damage}{text[at + 1..]}") catch _ {}
}

const markets = SampleSetup {
  ..two_countries,
  plans: [monthly, plan("yearly", "34")],
  regions: [
    SampleRegion { name: "spare", level: 120, tolerance: SampleTolerance { below: 7, above: 9 } },
    SampleRegion { name: "asia", level: 80 },
  ],
  countries: [us.fixing("yearly", "29.99"), japan.in_region("asia")],
}

test "a country has the region that it names" {
  expect countries_in(markets.text()).map(country => country.region)
    is [none, some(Region { name: "asia", asked: 80, level: 80, tolerance: none })]
  moved = countries_in(SampleSetup { ..markets, countries: [us, japan.in_region("spare")] }.text())
  expect moved[1].region?.tolerance == Tolerance { below: 7, above: 9 }
}

test "a mistake in a region is refused, even if no country uses it" {
  (from, to) = each(
    ("120", "0"),
    ("120", "201"),
    ("120", "40.5"),
    (": 7,", ": 100,"),
    (": 9", ": -1"),
    ("spare", ""),
    ("spare", "spare "),
    ("spare", `sp\nare`),
  )
  expect refusal(from, to, markets).starts_with("line 10: ")
}

test "a level can be at either end of its range" {
  expect refusal("120", each("1", "200"), markets) == "accepted"
}

test "a region that's repeated or unknown is refused by name" {
  expect refusal("spare", "asia", markets) == "asia is listed twice"
  expect refusal(`"region": "asia"`, `"region": "Asia"`, markets)
    == `Japan is in "Asia", which isn't a listed region`
}

fn message_for_floor(floor: Str) -> Text {
  message_for(SampleSetup { ..two_countries, plans: [monthly.with_floor(floor), yearly] }.text())
}

test "a floor is above zero, no more than keep, and has up to four decimals" {
  expect message_for_floor(each("0.0001", "4.25")) == "accepted"
  expect message_for_floor(each("0", "-1", "1.00001")).starts_with("line 6: ")
  expect message_for_floor("4.2501") == "monthly has a floor that's more than its keep"
}

test "a fixed price is read as a current one is" {
  price = each("29.90", "29.9", " 29.90\t")
  setup =
    SampleSetup { countries: [us.fixing("yearly", price), japan] }.with_endings("USD", `[".90"]`)
  [fixed, others] =
    countries_in(setup.text()).map(country => country.fixed) else panic("there are two countries")
  expect fixed.keys() == ["yearly"] and fixed.values() == [2990] and others.is_empty()
}

test "a fixed price that won't do is refused, with its country and its plan" {
  (price, problem) = each(
    (`"30"`, "30.00 doesn't have a permitted ending"),
    (`"29.990"`, `"29.990" isn't a price in USD, which has 2 decimals`),
    (`" 0 "`, `" 0 " isn't a price in USD, which has 2 decimals`),
    (`"0"`, `"0" isn't a price in USD, which has 2 decimals`),
    (`""`, `"" isn't a price in USD, which has 2 decimals`),
    ("29.99", "it must be text, in quotes"),
    ("null", "it must be text, in quotes"),
  )
  expect refusal(`"29.99"`, price, markets)
    == "the fixed price of yearly in United States: {problem}"
}

test "a price can't be fixed for an unknown plan, or twice" {
  expect refusal(`"yearly":`, `"weekly":`, markets)
    == "the fixed price of weekly in United States: the setup has no such plan"
  expect refusal(`"yearly":`, `"yearly": "9.99", "yearly":`, markets).starts_with("line 15: ")
}

test "the claims' step is from 1 to 25, and 1 if it's left out" {
  step = each(1..=25)
  expect read(SampleSetup { ..two_countries, step: "{step}" }.text()).claim_step() == step
    and read(two_countries.text()).claim_step() == 1
}

test "any other step is refused, with the field's name" {
  step = each("0", "26", "-5", "2.5", "0.5", "1e400", "99999999999999999999", `"5"`)
  expect message_for(SampleSetup { ..two_countries, step }.text()).contains("claim_step_percent")
}
