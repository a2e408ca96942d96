// The one way that tests make a setup file. A test names just what matters to it, as in
// `SampleSetup { countries: [us, japan], step: "5" }`. Amounts, the step and endings are JSON text,
// so that they can be wrong.
import json

pub data SampleSetup {
  home: Text = "USD",
  tolerance: SampleTolerance = SampleTolerance { below: 8, above: 12 },
  plans: List<SamplePlan> = [monthly, yearly, family],
  regions: List<SampleRegion> = [],
  step: Text? = none,
  endings: List<(Text, Text)> = usual_endings,
  countries: List<SampleCountry>,
}

pub data SampleTolerance { below: Int, above: Int }
pub data SampleRegion { name: Text, level: Int, tolerance: SampleTolerance? = none }

pub data SamplePlan {
  name: Text,
  keep: Text,
  floor: Text? = none,
  savings: List<SampleSaving> = [],
}

data SampleSaving { percent: Int, times: Int, versus: Text }

pub data SampleCountry {
  name: Text,
  currency: Text,
  tax: Text,
  tax_in_price: Bool = true,
  fee: Text? = none,
  region: Text? = none,
  fixed: List<(Text, Text)> = [],
}

pub const monthly = plan("monthly", "4.25")
pub const yearly = plan("yearly", "34").saving(30, 12, "monthly")
pub const family = plan("family", "7.65").saving(50, 4, "monthly")

pub const premium = SampleRegion { name: "premium", level: 120 }

pub const emerging = SampleRegion {
  name: "emerging",
  level: 40,
  tolerance: SampleTolerance { below: 15, above: 20 },
}

const usual_endings: List<(Text, Text)> = [
  ("BRL", `[".90"]`),
  ("CHF", `[".00", ".50"]`),
  ("EUR", `[".49", ".99"]`),
  ("INR", `["49", "99"]`),
  ("JPY", `["00", "80"]`),
  ("USD", `[".49", ".99"]`),
]

pub const brazil = SampleCountry { name: "Brazil", currency: "BRL", tax: "0" }
pub const germany = SampleCountry { name: "Germany", currency: "EUR", tax: "19" }
pub const india = SampleCountry { name: "India", currency: "INR", tax: "18" }
pub const japan = SampleCountry { name: "Japan", currency: "JPY", tax: "10" }
pub const switzerland = SampleCountry { name: "Switzerland", currency: "CHF", tax: "8.1" }

pub const us = SampleCountry {
  name: "United States",
  currency: "USD",
  tax: "7.5",
  tax_in_price: false,
}

// A small setup, for tests whose subject isn't its prices.
pub const two_countries = SampleSetup {
  tolerance: SampleTolerance { below: 6, above: 10 },
  plans: [monthly, yearly],
  endings: [("USD", `[".99"]`), ("JPY", `["00", "80"]`)],
  countries: [SampleCountry { ..us, tax: "8" }, SampleCountry { ..japan, fee: "30" }],
}

pub fn plan(name: Str, keep: Str) -> SamplePlan { SamplePlan { name, keep } }

// Adds a saving of `percent` against `times` × `versus`.
pub fn SamplePlan.saving(self, percent: Int, times: Int, versus: Str) -> SamplePlan {
  SamplePlan { ..self, savings: @savings + [SampleSaving { percent, times, versus }] }
}

pub fn SamplePlan.with_floor(self, floor: Str) -> SamplePlan { SamplePlan { ..self, floor } }

pub fn SampleCountry.in_region(self, region: Str) -> SampleCountry {
  SampleCountry { ..self, region }
}

pub fn SampleCountry.fixing(self, plan_name: Str, price: Str) -> SampleCountry {
  SampleCountry { ..self, fixed: @fixed + [(plan_name, price)] }
}

// Puts a currency's endings first, in place of any that it had.
pub fn SampleSetup.with_endings(self, code: Str, endings: Str) -> SampleSetup {
  var all = @endings.filter(((other, _)) => other != code)
  all.insert(0, (code, endings))
  SampleSetup { ..self, endings: all }
}

// Each field, plan, region and country has a line of its own, since messages give a mistake's line.
pub fn SampleSetup.text(self) -> Text {
  var fields: List<Text> = [
    field("home_currency", json.quote(@home)),
    field("store_fee_percent", "15"),
    field("tolerance", @tolerance.text()),
    field("plans", one_to_a_line(@plans.map(entry => entry.text()))),
  ]
  if not @regions.is_empty() {
    fields.push(field("regions", one_to_a_line(@regions.map(entry => entry.text()))))
  }

  if @step is some(step) { fields.push(field("claim_step_percent", step)) }
  fields.push(field("endings", object(@endings.map(((code, endings)) => field(code, endings)))))
  fields.push(field("countries", one_to_a_line(@countries.map(entry => entry.text()))))
  "\{\n{fields.join(",\n")}\n}"
}

fn SampleTolerance.text(self) -> Text {
  object([field("below_percent", "{@below}"), field("above_percent", "{@above}")])
}

fn SampleRegion.text(self) -> Text {
  var fields: List<Text> = [field("name", json.quote(@name)), field("level_percent", "{@level}")]
  if @tolerance is some(own) { fields.push(field("tolerance", own.text())) }
  object(fields)
}

fn SamplePlan.text(self) -> Text {
  var fields: List<Text> = [field("name", json.quote(@name)), field("keep", @keep)]
  if @floor is some(floor) { fields.push(field("floor", floor)) }
  savings = @savings.map(saving => saving.text())
  if not savings.is_empty() { fields.push(field("savings", "[{savings.join(", ")}]")) }
  object(fields)
}

fn SampleSaving.text(self) -> Text {
  versus = json.quote(@versus)
  object([field("percent", "{@percent}"), field("times", "{@times}"), field("versus", versus)])
}

fn SampleCountry.text(self) -> Text {
  var fields: List<Text> = [
    field("name", json.quote(@name)),
    field("currency", json.quote(@currency)),
    field("tax_percent", @tax),
  ]
  if not @tax_in_price { fields.push(field("tax_in_price", "false")) }
  if @fee is some(fee) { fields.push(field("store_fee_percent", fee)) }
  if @region is some(region) { fields.push(field("region", json.quote(region))) }
  fixed = @fixed.map(((plan_name, price)) => field(plan_name, json.quote(price)))
  if not fixed.is_empty() { fields.push(field("fixed", object(fixed))) }
  object(fields)
}

fn field(name: Str, value: Str) -> Text { "{json.quote(name)}: {value}" }

fn object(fields: [Text]) -> Text { "\{{fields.join(", ")}}" }

fn one_to_a_line(items: [Text]) -> Text { "[\n{items.join(",\n")}\n]" }
