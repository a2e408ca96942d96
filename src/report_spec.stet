// What the report has to say, for claims to compare it with.
part of report

// Whether the text is a section for each country in turn, with its own verdict, and then the
// totals.
pub spec fn shows(text: [u8], outcome: Outcome) -> Bool {
  opaque

  any sections: List<Text> {
    text == sections.join("") + summary_words(outcome.verdicts) and are_sections(sections, outcome)
  }
}

spec fn summary_words(verdicts: [Verdict]) -> [u8] {
  opaque

  unchanged = verdicts.count(verdict => verdict is :priced(_) and not has_new_price(verdict))
  repriced = verdicts.count(verdict => has_new_price(verdict))
  unpriced = verdicts.count(verdict => verdict is :unpriced(_))
  "Countries: {unchanged} unchanged, {repriced} with new prices, {unpriced} with no prices\n".bytes
}

spec fn has_new_price(verdict: Verdict) -> Bool {
  verdict is :priced(rungs) and any rung in rungs { rung.status is :added | :changed(_, _) }
}

spec fn are_sections(sections: [Text], outcome: Outcome) -> Bool {
  Outcome { policy, step, countries, verdicts } = outcome
  sections.size == countries.size and every at, country in countries {
    verdicts.get(at) is some(verdict)
      and Section { policy, step, country }.shows(sections[at], verdict)
  }
}

// It leaves out how `in_columns` spaces the cells, and what's said about an obstacle.
spec fn Section.shows(self, text: Str, verdict: Verdict) -> Bool {
  opaque

  :priced(rungs) = verdict else return text.starts_with(@heading_words() + "NO PRICES: ")
  rungs.size == @policy.plans.size and any rows: List<List<Text>> {
    rows.size == rungs.size
      and (every at, rung in rungs { @is_row_of(rows[at], @policy.plans[at], rung) })
      and in_columns(rows) returns _
      and any notes: List<Text> {
        notes == @claim_words(rungs) + @change_words(rungs)
          and text == @heading_words() + (in_columns(rows) + notes).join("\n  ") + "\n\n"
      }
  }
}

spec fn Section.heading_words(self) -> [u8] {
  opaque

  title = "{@country.name} ({@country.currency.code})".bytes
  match @country.region {
    none => title + "\n  "
    some(Region { name, asked, level, .. }) if asked < level =>
      title + ", {name} at {level}% (raised from {asked}%)\n  "
    some(region) => title + ", {region.name} at {region.level}%\n  "
  }
}

spec fn Section.is_row_of(self, row: [Text], plan: Plan, rung: Rung) -> Bool {
  mark = if @country.fixed.has(plan.name) { ", fixed" } else { "" }
  row.size == 5
    and row[0] == plan.name
    and row[1] == @price_words(rung.quote.price)
    and row[2] == "keeps"
    and row[3] == @kept_words(rung.quote.kept)
    and match rung.status {
      :added => row[4] == "new".bytes + mark
      :unchanged => row[4] == "unchanged".bytes + mark
      :changed(from, _) => row[4] == "was ".bytes + @price_words(from.price) + mark
    }
}

spec fn Section.claim_words(self, rungs: [Rung]) -> [[u8]] {
  range_list(0, rungs.size).flat_map(at => rungs[at].claims.map(shown => {
    "Claim for ".bytes + @plan_name(at) + ": " + shown.words(@policy, @step)
  }))
}

spec fn Section.change_words(self, rungs: [Rung]) -> [[u8]] {
  range_list(0, rungs.size).flat_map(at => @why_words(at, rungs[at].status))
}

spec fn Section.why_words(self, at: Int, status: Status) -> [[u8]] {
  :changed(from, reasons) = status else return []
  reasons.map(reason => "Why ".bytes + @plan_name(at) + " changed: " + @reason_words(reason, from))
}

spec fn Section.reason_words(self, reason: Breach, from: Quote) -> [u8] {
  opaque

  keeps = @price_words(from.price) + " keeps " + @kept_words(from.kept)
  match reason {
    :ending => @price_words(from.price) + " doesn't have a permitted ending"
    :fixed_at(fixed) => "the setup fixes it at ".bytes + @price_words(fixed)
    :under_floor(floor) => keeps + ", under the floor of " + @kept_words(floor.units)
    :keeps_too_little(least) => keeps + ", under the minimum of " + @kept_words(least)
    :keeps_too_much(most) => keeps + ", over the maximum of " + @kept_words(most)
    :saves_too_little(short) =>
      @comparison_words(short) + ", short of the advertised {short.saving.percent}%"
  }
}

spec fn Section.comparison_words(self, short: Shortfall) -> [u8] {
  full = short.saving.times * short.versus_price
  saved = if short.price > full {
    "nothing".bytes
  } else {
    "{(full - short.price) * 100 / full}%".bytes
  }

  own = @plan_name(short.plan) + " at " + @price_words(short.price)
  versus = @plan_name(short.saving.versus) + " at " + @price_words(short.versus_price)
  own + " saves " + saved + " against {short.saving.times} × " + versus
}

spec fn Section.plan_name(self, at: Int) -> [u8] {
  if @policy.plans.get(at) is some(plan) { plan.name.bytes } else { [] }
}

spec fn Section.price_words(self, price: Price) -> [u8] {
  fixed_point_text(price, @country.currency.decimals)
}

spec fn Section.kept_words(self, kept: Kept) -> [u8] {
  fixed_point_text(kept, 4) + " {@policy.home.code}"
}

proof fn join_starts_with_first(lines: [Text], separator: Str) {
  claim if lines.first() is some(first) { lines.join(separator).starts_with(first) }

  if lines.size > 1 { join_starts_with_first(lines[..lines.size - 1], separator) }
}
