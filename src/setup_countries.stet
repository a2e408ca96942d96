// Reads the setup's countries, each with its endings, then its region, and then its fixed prices.
part of setup

// Whether these are all of the setup's countries.
pub spec fn Setup.has_countries(self, countries: [Country]) -> Bool {
  countries.size == @file.countries.size
    and every at, entry in @file.countries { @has_country(entry, countries[at]) }
}

// Whether a country has its entry's own currency, endings, region and fixed prices.
spec fn Setup.has_country(self, entry: CountryEntry, country: Country) -> Bool {
  opaque

  Country { name, currency, endings, region, fixed, .. } = country
  name == entry.name
    and currency.code == entry.currency
    and @file.endings.get(entry.currency) is some(given)
    and given.decode<List<Text>>() returns texts
    and endings.size == texts.size
    and every index, text in texts { Ending.read(text, currency) == endings[index] }
    and entry.has_region(region, @file.regions, @policy.plans)
    and entry.fixes_just(fixed, currency, @policy.plans)
}

// Gives each country its endings, its region, its fixed prices and today's rate.
pub fn Setup.countries(self, rates: Map<Text, Rate>) -> List<Country> {
  claim if succeeds { @has_countries(result) and have_own_names(result) }
  claim if succeeds {
    every country in result { rates.get(country.currency.code) == country.terms.rate }
  }

  @file.countries.map(entry => @country(entry, rates))
}

fn Setup.country(self, entry: CountryEntry, rates: Map<Text, Rate>) -> Country {
  claim if succeeds { result.name == entry.name and @has_country(entry, result) }

  currency = read_currency(entry.currency)
  endings = read_endings(@file.endings, currency)
  rate = rates.get(currency.code)
    else fail Invalid { message: "{entry.name} uses {currency.code}, which has no exchange rate" }
  terms = Terms {
    tax: if entry.tax_in_price { entry.tax_percent } else { 0 },
    fee: entry.store_fee_percent else @file.store_fee_percent,
    rate,
  }

  region = read_region(entry, @file.regions, @policy.plans)
  fixed = read_fixed(entry, currency, endings, @policy.plans)
  Country { name: entry.name, currency, endings, terms, region, fixed }
}

fn read_endings(by_code: Map<Text, json.RawJson>, currency: Currency) -> List<Ending> {
  no_endings = Invalid { message: "{currency.code} has no permitted endings" }
  given = by_code.get(currency.code) else fail no_endings
  texts = given.decode<List<Text>>() catch _ {
    fail Invalid {
      message: "the endings for {currency.code} must be a list, with each one in quotes",
    }
  }

  if texts.is_empty() { fail no_endings }

  texts.map(text => Ending.read(text, currency) else fail Invalid {
    message: "\"{text}\" can't end a price in {currency.code}, which has {currency.decimals} decimals",
  })
}

// Whether this is the region that a country names, with that region's own level and tolerance.
spec fn CountryEntry.has_region(
  self,
  found: Region?,
  entries: [RegionEntry],
  plans: [Plan],
) -> Bool {
  opaque

  region = found else return @region is none
  @region == region.name and any entry in entries {
    entry.name == region.name
      and entry.level_percent == region.asked
      and is_raised_enough(plans, region.asked, region.level)
      and entry.tolerance?.below_percent == region.tolerance?.below
      and entry.tolerance?.above_percent == region.tolerance?.above
  }
}

fn read_region(country: CountryEntry, entries: [RegionEntry], plans: [Plan]) -> Region? {
  claim if succeeds { country.has_region(result, entries, plans) }

  name = try country.region
  entry = entries.first_where(region => region.name == name)
    else fail Invalid { message: "{country.name} is in \"{name}\", which isn't a listed region" }
  Region {
    name,
    asked: entry.level_percent,
    level: raise_for_floors(plans, entry.level_percent),
    tolerance: entry.tolerance.map(read_tolerance),
  }
}

// Whether these are all of a country's fixed prices and no others, each for one of the plans.
spec fn CountryEntry.fixes_just(
  self,
  prices: Map<Text, Price>,
  currency: Currency,
  plans: [Plan],
) -> Bool {
  opaque

  (every name, _ in prices { @fixed.has(name) }) and every name, given in @fixed {
    (any plan in plans { plan.name == name })
      and prices.get(name) is some(price)
      and given.decode<Text>() returns text
      and currency.spells(text.trim_chars(padding), price)
  }
}

fn read_fixed(
  country: CountryEntry,
  currency: Currency,
  endings: [Ending],
  plans: [Plan],
) -> Map<Text, Price> {
  claim if succeeds { country.fixes_just(result, currency, plans) }
  claim if succeeds {
    every _, price in result { has_ending(endings, price) }
  }

  var prices = Map<Text, Price>()
  for name, given in country.fixed {
    if not plans.any(plan => plan.name == name) {
      fail country.invalid_fixed(name, "the setup has no such plan")
    }

    prices[name] = read_fixed_price(given, currency, endings) catch e {
      fail country.invalid_fixed(name, e.message)
    }
  }

  prices
}

fn read_fixed_price(given: json.RawJson, currency: Currency, endings: [Ending]) -> Price {
  text = given.decode<Text>() catch _ { fail Invalid { message: "it must be text, in quotes" } }
  price = input.read_price(text.trim_chars(padding), currency, untrimmed: text)
  if not permits(endings, price) {
    fail Invalid { message: "{currency.write(price)} doesn't have a permitted ending" }
  }

  price
}

fn CountryEntry.invalid_fixed(self, plan: Str, problem: Str) -> Invalid {
  Invalid { message: "the fixed price of {plan} in {@name}: {problem}" }
}
