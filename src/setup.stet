// Reads the setup file: first its JSON, then its names, and then the policy. The countries are read
// later, in setup_countries.stet, since they need the rates for the currencies that are found here.
part setup_countries

import json { Json }
import scan
import ./claims { ClaimStep }
import ./countries { Country, have_own_names }
import ./endings { Ending, has_ending, permits }
import ./input { Invalid, padding }
import ./money { Currency, Price }
import ./plans { Keep, Plan, Plans }
import ./policy { PercentAbove, PercentBelow, Policy, Tolerance }
import ./proceeds { Fee, Rate, Tax, Terms }
import ./regions { Level, Region, is_raised_enough, raise_for_floors }
import ./savings { Saving, Times, WholePercent }

// A price list is matched to the setup by these names, and its cells are trimmed.
type Name = Text where is_name(it), "must be one line of text, with no space at either end"

fn is_name(text: Str) -> Bool {
  not text.is_empty() and text.trim() == text and not text.chars.any(c => c.is_unsafe_to_print())
}

data SetupFile is Json {
  home_currency: Text,
  store_fee_percent: Fee,
  tolerance: ToleranceEntry,
  plans: List<PlanEntry>,
  regions: List<RegionEntry> = [],
  claim_step_percent: ClaimStep = 1,

  // A currency's endings are only decoded if a country uses it.
  endings: Map<Text, json.RawJson>,
  countries: List<CountryEntry>,
}

data ToleranceEntry { below_percent: PercentBelow, above_percent: PercentAbove }
data PlanEntry { name: Name, keep: Keep, floor: Keep?, savings: List<SavingEntry> = [] }
data SavingEntry { percent: WholePercent, times: Times, versus: Text }
data RegionEntry { name: Name, level_percent: Level, tolerance: ToleranceEntry? }

data CountryEntry {
  name: Name,
  currency: Text,
  tax_percent: Tax,
  tax_in_price: Bool = true,
  store_fee_percent: Fee?,
  region: Text?,

  // Each price is decoded later, so that one that isn't text is refused with its country's name.
  fixed: Map<Text, json.RawJson> = Map(),
}

pub type Setup { pub readonly policy: Policy, file: SetupFile }
  claim are_distinct(@file.plans.map(plan => plan.name[..]))
  claim are_distinct(@file.countries.map(country => country.name[..]))
  claim are_distinct(@file.regions.map(region => region.name[..]))
  claim are_read_from(@policy.plans, @file.plans)

pub spec fn Setup.is_from(self, text: Str) -> Bool {
  decode(text) returns file and identical(@file, file)
}

pub fn read(text: Str) -> Setup {
  claim if succeeds { result.is_from(text) }

  file = decode(text) catch e { fail with_line(e, text) }
  if file.plans.is_empty() { fail Invalid { message: "there are no plans" } }
  if file.countries.is_empty() { fail Invalid { message: "there are no countries" } }
  check_distinct(file.plans.map(plan => plan.name[..]))
  check_distinct(file.countries.map(country => country.name[..]))
  check_distinct(file.regions.map(region => region.name[..]))

  policy = Policy {
    home: read_currency(file.home_currency),
    plans: read_plans(file.plans),
    tolerance: read_tolerance(file.tolerance),
  }

  Setup { policy, file }
}

// The strict decoder also looks inside each RawJson, and its errors there have no offset. They
// mustn't stop the run, since that value may be unused, so the lenient one reads the text again.
//
// That's only safe because those errors are reported last, once all else has passed. std/json
// doesn't document that order, so the test "unused endings hide no other mistake" guards it.
fn decode(text: Str) -> SetupFile {
  json.decode_strict<SetupFile>(text) catch json.Error {
    cause: :duplicate_name | :too_deep,
    offset: none,
    ..,
  } {
    json.decode<SetupFile>(text)
  }
}

// A few of the decoder's messages already have the line in the middle, so it's moved to the front.
fn with_line(error: json.Error, text: Str) -> Invalid {
  message = "{error}"
  offset = error.offset else return Invalid { message }
  line = "line {scan.position(text, offset).line}: "
  Invalid { message: line + message.replace(line, "") }
}

spec fn are_distinct(names: [Str]) -> Bool {
  every at, name in names {
    every earlier in 0..at { names[earlier] != name }
  }
}

fn check_distinct(names: [Str]) {
  claim succeeds == are_distinct(names)

  var seen = Set<Text>()
  for at, name in names {
    invariant every other: Text { seen.has(other) == names[..at].has(other) }

    if seen.has(name) { fail Invalid { message: "{name} is listed twice" } }
    seen.add(name)
  }
}

fn read_currency(code: Str) -> Currency {
  Currency.of(code) else fail Invalid { message: "\"{code}\" isn't a currency code, such as EUR" }
}

// Whether each plan has its entry's amounts and savings, each against the plan that it names.
spec fn are_read_from(plans: [Plan], entries: [PlanEntry]) -> Bool {
  plans.size == entries.size and every at, entry in entries {
    Plan { name, keep, floor, savings } = plans[at]
    name == entry.name
      and keep == entry.keep
      and floor == entry.floor
      and savings.size == entry.savings.size
      and every index, given in entry.savings {
        Saving { percent, times, versus } = savings[index]
        percent == given.percent
          and times == given.times
          and versus < at
          and plans[versus].name == given.versus
      }
  }
}

fn read_plans(entries: [PlanEntry]) -> Plans {
  claim if succeeds { are_read_from(result, entries) }

  var plans = List<Plan>()
  for entry in entries {
    if entry.floor is some(floor) and floor > entry.keep {
      fail Invalid { message: "{entry.name} has a floor that's more than its keep" }
    }

    savings = entry.savings.map(saving => {
      versus = plans.find_where(plan => plan.name == saving.versus) else fail Invalid {
        message: "{entry.name} is compared with {saving.versus}, which isn't an earlier plan",
      }

      Saving { percent: saving.percent, times: saving.times, versus }
    })

    plans.push(Plan { name: entry.name, keep: entry.keep, floor: entry.floor, savings })
  }

  plans
}

fn read_tolerance(entry: ToleranceEntry) -> Tolerance {
  Tolerance { below: entry.below_percent, above: entry.above_percent }
}

pub fn Setup.claim_step(self) -> ClaimStep { @file.claim_step_percent }

pub fn Setup.currency_codes(self) -> List<Str> {
  @file.countries.map(country => country.currency[..])
}
