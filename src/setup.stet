// Reads the setup file, which has the plans, the constraints and the countries.
import json { Json }
import scan
import ./claims { ClaimStep }
import ./countries { Country, have_own_names }
import ./endings { Ending, has_ending, permits }
import ./input { Invalid, padding }
import ./ladder { Keep, Plan, Plans }
import ./money { Currency, Price }
import ./policy { PercentAbove, PercentBelow, Policy, Tolerance }
import ./proceeds { Fee, Rate, Tax, Terms }
import ./regions { Level, Region, is_raised_enough, raise_for_floors }
import ./savings { Saving, Times, WholePercent }

// A price list is matched to the setup by these names, and its cells are trimmed.
type Name = Text where is_name(it), "must be one line of text, with no space at either end"

fn is_name(text: Str) -> Bool {
  not text.is_empty() and text.trim() == text and not text.chars.any(c => c.is_unsafe_to_print())
}

data SetupFile is Json {
  home_currency: Text,
  store_fee_percent: Fee,
  tolerance: ToleranceEntry,
  plans: List<PlanEntry>,
  regions: List<RegionEntry> = [],
  claim_step_percent: ClaimStep = 1,

  // A currency's endings are only decoded if a country uses it.
  endings: Map<Text, json.RawJson>,
  countries: List<CountryEntry>,
}

data ToleranceEntry { below_percent: PercentBelow, above_percent: PercentAbove }
data PlanEntry { name: Name, keep: Keep, floor: Keep?, savings: List<SavingEntry> = [] }
data SavingEntry { percent: WholePercent, times: Times, versus: Text }
data RegionEntry { name: Name, level_percent: Level, tolerance: ToleranceEntry? }

data CountryEntry {
  name: Name,
  currency: Text,
  tax_percent: Tax,
  tax_in_price: Bool = true,
  store_fee_percent: Fee?,
  region: Text?,

  // Each price is decoded later, so that one that isn't text is refused with its country's name.
  fixed: Map<Text, json.RawJson> = Map(),
}

pub type Setup { pub readonly policy: Policy, file: SetupFile }
  claim are_distinct(@file.plans.map(plan => plan.name[..]))
  claim are_distinct(@file.countries.map(country => country.name[..]))
  claim are_distinct(@file.regions.map(region => region.name[..]))
  claim are_read_from(@policy.plans, @file.plans)

pub spec fn Setup.is_from(self, text: Str) -> Bool {
  decode(text) returns file and identical(@file, file)
}

pub fn read(text: Str) -> Setup {
  claim if succeeds { result.is_from(text) }

  file = decode(text) catch e { fail with_line(e, text) }
  if file.plans.is_empty() { fail Invalid { message: "there are no plans" } }
  if file.countries.is_empty() { fail Invalid { message: "there are no countries" } }
  check_distinct(file.plans.map(plan => plan.name[..]))
  check_distinct(file.countries.map(country => country.name[..]))
  check_distinct(file.regions.map(region => region.name[..]))

  policy = Policy {
    home: read_currency(file.home_currency),
    plans: read_plans(file.plans),
    tolerance: read_tolerance(file.tolerance),
  }

  Setup { policy, file }
}

// Once all else has passed, the strict decoder looks inside each RawJson, and its errors there have
// no offset. They mustn't stop the run, since that value may be unused.
fn decode(text: Str) -> SetupFile {
  json.decode_strict<SetupFile>(text) catch json.Error {
    cause: :duplicate_name | :too_deep,
    offset: none,
    ..,
  } {
    json.decode<SetupFile>(text)
  }
}

pub fn Setup.claim_step(self) -> ClaimStep { @file.claim_step_percent }

pub fn Setup.currency_codes(self) -> List<Str> {
  @file.countries.map(country => country.currency[..])
}

// Whether these are all of the setup's countries.
pub spec fn Setup.has_countries(self, countries: [Country]) -> Bool {
  countries.size == @file.countries.size
    and every at, entry in @file.countries { @has_country(entry, countries[at]) }
}

// Whether a country has its entry's own currency, endings, region and fixed prices.
spec fn Setup.has_country(self, entry: CountryEntry, country: Country) -> Bool {
  opaque

  Country { name, currency, endings, region, fixed, .. } = country
  name == entry.name
    and currency.code == entry.currency
    and @file.endings.get(entry.currency) is some(given)
    and given.decode<List<Text>>() returns texts
    and endings.size == texts.size
    and every index, text in texts { Ending.read(text, currency) == endings[index] }
    and entry.has_region(region, @file.regions, @policy.plans)
    and entry.fixes_just(fixed, currency, @policy.plans)
}

// Gives each country its endings, its region, its fixed prices and today's rate.
pub fn Setup.countries(self, rates: Map<Text, Rate>) -> List<Country> {
  claim if succeeds { @has_countries(result) and have_own_names(result) }
  claim if succeeds {
    every country in result { rates.get(country.currency.code) == country.terms.rate }
  }

  @file.countries.map(entry => @country(entry, rates))
}

fn Setup.country(self, entry: CountryEntry, rates: Map<Text, Rate>) -> Country {
  claim if succeeds { result.name == entry.name and @has_country(entry, result) }

  currency = read_currency(entry.currency)
  endings = read_endings(@file.endings, currency)
  rate = rates.get(currency.code)
    else fail Invalid { message: "{entry.name} uses {currency.code}, which has no exchange rate" }
  terms = Terms {
    tax: if entry.tax_in_price { entry.tax_percent } else { 0 },
    fee: entry.store_fee_percent else @file.store_fee_percent,
    rate,
  }

  region = read_region(entry, @file.regions, @policy.plans)
  fixed = read_fixed(entry, currency, endings, @policy.plans)
  Country { name: entry.name, currency, endings, terms, region, fixed }
}

// A few of the decoder's messages already have the line in the middle, so it's moved to the front.
fn with_line(error: json.Error, text: Str) -> Invalid {
  message = "{error}"
  offset = error.offset else return Invalid { message }
  line = "line {scan.position(text, offset).line}: "
  Invalid { message: line + message.replace(line, "") }
}

spec fn are_distinct(names: [Str]) -> Bool {
  every at, name in names {
    every earlier in 0..at { names[earlier] != name }
  }
}

fn check_distinct(names: [Str]) {
  claim succeeds == are_distinct(names)

  var seen = Set<Text>()
  for at, name in names {
    invariant every other: Text { seen.has(other) == names[..at].has(other) }

    if seen.has(name) { fail Invalid { message: "{name} is listed twice" } }
    seen.add(name)
  }
}

fn read_currency(code: Str) -> Currency {
  Currency.of(code) else fail Invalid { message: "\"{code}\" isn't a currency code, such as EUR" }
}

fn read_tolerance(entry: ToleranceEntry) -> Tolerance {
  Tolerance { below: entry.below_percent, above: entry.above_percent }
}

// Whether this is the region that a country names, with that region's own level and tolerance.
spec fn CountryEntry.has_region(
  self,
  found: Region?,
  entries: [RegionEntry],
  plans: [Plan],
) -> Bool {
  opaque

  region = found else return @region is none
  @region == region.name and any entry in entries {
    entry.name == region.name
      and entry.level_percent == region.asked
      and is_raised_enough(plans, region.asked, region.level)
      and entry.tolerance?.below_percent == region.tolerance?.below
      and entry.tolerance?.above_percent == region.tolerance?.above
  }
}

fn read_region(country: CountryEntry, entries: [RegionEntry], plans: [Plan]) -> Region? {
  claim if succeeds { country.has_region(result, entries, plans) }

  name = try country.region
  entry = entries.first_where(region => region.name == name)
    else fail Invalid { message: "{country.name} is in \"{name}\", which isn't a listed region" }
  Region {
    name,
    asked: entry.level_percent,
    level: raise_for_floors(plans, entry.level_percent),
    tolerance: entry.tolerance.map(read_tolerance),
  }
}

// Whether each plan has its entry's amounts and savings, each against the plan that it names.
spec fn are_read_from(plans: [Plan], entries: [PlanEntry]) -> Bool {
  plans.size == entries.size and every at, entry in entries {
    Plan { name, keep, floor, savings } = plans[at]
    name == entry.name
      and keep == entry.keep
      and floor == entry.floor
      and savings.size == entry.savings.size
      and every index, given in entry.savings {
        Saving { percent, times, versus } = savings[index]
        percent == given.percent
          and times == given.times
          and versus < at
          and plans[versus].name == given.versus
      }
  }
}

fn read_plans(entries: [PlanEntry]) -> Plans {
  claim if succeeds { are_read_from(result, entries) }

  var plans = List<Plan>()
  for entry in entries {
    if entry.floor is some(floor) and floor > entry.keep {
      fail Invalid { message: "{entry.name} has a floor that's more than its keep" }
    }

    savings = entry.savings.map(saving => {
      versus = plans.find_where(plan => plan.name == saving.versus) else fail Invalid {
        message: "{entry.name} is compared with {saving.versus}, which isn't an earlier plan",
      }

      Saving { percent: saving.percent, times: saving.times, versus }
    })

    plans.push(Plan { name: entry.name, keep: entry.keep, floor: entry.floor, savings })
  }

  plans
}

fn read_endings(by_code: Map<Text, json.RawJson>, currency: Currency) -> List<Ending> {
  no_endings = Invalid { message: "{currency.code} has no permitted endings" }
  given = by_code.get(currency.code) else fail no_endings
  texts = given.decode<List<Text>>() catch _ {
    fail Invalid {
      message: "the endings for {currency.code} must be a list, with each one in quotes",
    }
  }

  if texts.is_empty() { fail no_endings }

  texts.map(text => Ending.read(text, currency) else fail Invalid {
    message: "\"{text}\" can't end a price in {currency.code}, which has {currency.decimals} decimals",
  })
}

// Whether these are all of a country's fixed prices and no others, each for one of the plans.
spec fn CountryEntry.fixes_just(
  self,
  prices: Map<Text, Price>,
  currency: Currency,
  plans: [Plan],
) -> Bool {
  opaque

  (every name, _ in prices { @fixed.has(name) }) and every name, given in @fixed {
    (any plan in plans { plan.name == name })
      and prices.get(name) is some(price)
      and given.decode<Text>() returns text
      and currency.spells(text.trim_chars(padding), price)
  }
}

fn read_fixed(
  country: CountryEntry,
  currency: Currency,
  endings: [Ending],
  plans: [Plan],
) -> Map<Text, Price> {
  claim if succeeds { country.fixes_just(result, currency, plans) }
  claim if succeeds {
    every _, price in result { has_ending(endings, price) }
  }

  var prices = Map<Text, Price>()
  for name, given in country.fixed {
    if not plans.any(plan => plan.name == name) {
      fail country.invalid_fixed(name, "the setup has no such plan")
    }

    prices[name] = read_fixed_price(given, currency, endings) catch e {
      fail country.invalid_fixed(name, e.message)
    }
  }

  prices
}

fn CountryEntry.invalid_fixed(self, plan: Str, problem: Str) -> Invalid {
  Invalid { message: "the fixed price of {plan} in {@name}: {problem}" }
}

fn read_fixed_price(given: json.RawJson, currency: Currency, endings: [Ending]) -> Price {
  text = given.decode<Text>() catch _ { fail Invalid { message: "it must be text, in quotes" } }
  price = input.read_price(text.trim_chars(padding), currency, untrimmed: text)
  if not permits(endings, price) {
    fail Invalid { message: "{currency.write(price)} doesn't have a permitted ending" }
  }

  price
}
