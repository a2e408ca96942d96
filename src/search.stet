// Searches a country's candidate prices as a set. It starts with every plan's span of candidates,
// and narrows the spans in order of what matters most, never so far that no ladder is left.
import ./best { holds_what_it_can, is_nearest, is_rival, wins_in_turn }
import ./constraints { meets_all }
import ./countries { Country, all_prices }
import ./endings { has_ending, midway }
import ./ladder { Span, has_ladder, is_ladder }
import ./money { Percent, Price }
import ./obstacles { Obstacle, missed_saving, neighbors }
import ./plans { Plan, Plans }
import ./policy { Policy, Tolerance, is_tolerable, is_within }

// Returns a price for each plan, or fails with an Obstacle. A plan that isn't on sale yet has no
// current price.
pub fn best_ladder(policy: Policy, country: Country, current: [Price?]) -> List<Price> {
  require current.size == policy.plans.size

  claim if succeeds { meets_all(policy, country, result) }
  claim if succeeds { holds_what_it_can(policy, country, current, result) }
  claim if succeeds { is_nearest(policy, country, current, result) }
  claim if fails {
    every prices: List<Price> { not meets_all(policy, country, prices) }
  }

  var spans = candidate_spans(policy, country)
  spec candidates = spans
  held = hold(policy.plans, country, current, edit spans)
  spec pinned = spans
  tighten(policy, country, held, edit spans)
  spec tightened = spans
  settle(policy.plans, country, edit spans)

  // Each span is now a single price.
  prices = ladder.highest(policy.plans, country.endings, spans)
  if prices.size < policy.plans.size { panic("each narrowing leaves a ladder") }
  prove prices == spans.map(span => span.low)
  prove every at, price in prices { held[at] == (current[at] == price) }
  prove every worst: Int {
    if worst >= 0
        and are_tightened(policy.plans, country, held, pinned, tightened, worst - 1, worst) {
      is_nearest(policy, country, current, prices)
    }
  } by {
    rivals_are_ladders(policy, country, current, prices, candidates, held, pinned, worst)
    rivals_are_ladders(policy, country, current, prices, candidates, held, pinned, worst - 1)
    prove is_rival(policy, country, current, prices, prices, worst)
  }

  prices
}

// Once the prices that stay are pinned, the rivals are just the ladders that `tighten` chooses
// among.
proof fn rivals_are_ladders(
  policy: Policy,
  country: Country,
  current: [Price?],
  chosen: [Price],
  candidates: [Span],
  held: [Bool],
  pinned: [Span],
  worst: Int,
) {
  require current.size
    == chosen.size
    == candidates.size
    == held.size
    == pinned.size
    == policy.plans.size
  require every prices: List<Price> {
    is_ladder(policy.plans, country.endings, candidates, prices)
      == meets_all(policy, country, prices)
  }

  require narrows(policy.plans, country, candidates, pinned),
    are_pinned(current, candidates, held, pinned)
  require every at, price in chosen { held[at] == (current[at] == price) }

  claim every other: List<Price> {
    is_rival(policy, country, current, chosen, other, worst)
      == is_ladder_within(policy.plans, country, held, pinned, other, worst)
  }
}

// Whether each span has just the permitted prices that suit its plan.
spec fn are_candidates(policy: Policy, country: Country, spans: [Span]) -> Bool {
  spans.size <= policy.plans.size and every at, span in spans {
    every price: Price {
      country.allows(span, price)
        == (has_ending(country.endings, price) and country.suits(policy, policy.plans[at], price))
    }
  }
}

// Returns each plan's candidates, or fails if they don't make a ladder.
fn candidate_spans(policy: Policy, country: Country) -> List<Span> {
  claim if succeeds {
    has_ladder(policy.plans, country.endings, result) and every prices: List<Price> {
      is_ladder(policy.plans, country.endings, result, prices) == meets_all(policy, country, prices)
    }
  }

  claim if fails {
    every prices: List<Price> { not meets_all(policy, country, prices) }
  }

  var spans = List<Span>()
  for at in 0..policy.plans.size {
    invariant spans.size == at and are_candidates(policy, country, spans)

    spans.push(candidate_span(policy, country, at))
  }

  if not ladder.exists(policy.plans, country.endings, spans) {
    fail missed_saving(ladder.in_conflict(policy.plans, country.endings, spans), country, spans)
  }

  spans
}

// Returns the candidates of the plan at this position, or fails if it has none.
fn candidate_span(policy: Policy, country: Country, at: Size) -> Span {
  proved require at < policy.plans.size

  claim if succeeds { country.allows(result, result.low) }
  claim every price: Price {
    (succeeds and country.allows(result, price))
      == (has_ending(country.endings, price) and country.suits(policy, policy.plans[at], price))
  }

  plan = policy.plans[at]
  if country.fixed.get(plan.name) is some(price) {
    fixed = country.quote(price)
    floor = plan.missed_floor(fixed.kept) else return Span.only(price)
    fail Obstacle { plan: at, cause: :fixed_under_floor(fixed, floor) }
  }

  band = country.band(policy, plan)
  country.candidates(all_prices, band)
    else fail Obstacle { plan: at, cause: :no_candidate(neighbors(country, band)) }
}

// Whether each span is inside the one that it was, and they still leave a ladder.
spec fn narrows(plans: [Plan], country: Country, was: [Span], spans: [Span]) -> Bool {
  spans.size == was.size
    and has_ladder(plans, country.endings, spans)
    and every at, span in spans { was[at].low <= span.low and span.high <= was[at].high }
}

// Whether a current price is held, or else every ladder that has it lacks an earlier one that is.
spec fn is_rightly_held(
  plans: [Plan],
  country: Country,
  current: [Price?],
  candidates: [Span],
  held: [Bool],
  at: Int,
) -> Bool {
  held[at] or every other: List<Price> {
    if is_ladder(plans, country.endings, candidates, other) and current[at] == other[at] {
      any earlier in 0..at { held[earlier] and current[earlier] != other[earlier] }
    }
  }
}

// Whether the spans are the candidates, with each held plan's narrowed to its current price.
spec fn are_pinned(current: [Price?], candidates: [Span], held: [Bool], spans: [Span]) -> Bool {
  every at, span in spans {
    if held[at] {
      current[at] == span.low and span.low == span.high
    } else {
      span == candidates[at]
    }
  }
}

// Keeps each current price in turn if that leaves a ladder, and returns which ones were kept.
fn hold(plans: Plans, country: Country, current: [Price?], edit spans: List<Span>) -> List<Bool> {
  proved require current.size == plans.size, has_ladder(plans, country.endings, spans)

  claim result.size == plans.size and narrows(plans, country, old spans, spans)
  claim are_pinned(current, old spans, result, spans)
  claim every at in 0..plans.size {
    is_rightly_held(plans, country, current, old spans, result, at)
  }

  var held = List.filled(plans.size, false)
  for at, listed in current {
    invariant held.size == plans.size and narrows(plans, country, old spans, spans)
    invariant are_pinned(current, old spans, held, spans) and not held[at..].has(true)
    invariant every done in 0..at {
      is_rightly_held(plans, country, current, old spans, held, done)
    }

    if listed is some(price) and can_have(plans, country, spans, at, price) {
      spans[at] = Span.only(price)
      held[at] = true
    }
  }

  held
}

// Whether the prices are a ladder in the spans, with all but the held and fixed ones this near
// their targets.
spec fn is_ladder_within(
  plans: [Plan],
  country: Country,
  held: [Bool],
  spans: [Span],
  prices: [Price],
  worst: Int,
) -> Bool {
  is_ladder(plans, country.endings, spans, prices) and every at, price in prices {
    held[at]
      or country.fixes(plans[at])
      or is_within(country.keeps(price), country.aim(plans[at]), worst)
  }
}

// Whether the spans have just the ladders that they had within `enough`. None was within
// `too_tight`, unless that's negative.
spec fn are_tightened(
  plans: [Plan],
  country: Country,
  held: [Bool],
  was: [Span],
  spans: [Span],
  too_tight: Int,
  enough: Int,
) -> Bool {
  every prices: List<Price> {
    is_ladder(plans, country.endings, spans, prices)
        == is_ladder_within(plans, country, held, was, prices, enough)
      and (too_tight < 0 or not is_ladder_within(plans, country, held, was, prices, too_tight))
  }
}

// Narrows the spans to the smallest tolerance that still leaves a ladder, so that the plan that's
// furthest from its target is as near as it can be. Held prices don't count, or one that had
// drifted far would let the others miss by as much. Nor do fixed ones.
fn tighten(policy: Policy, country: Country, held: [Bool], edit spans: List<Span>) {
  proved require held.size == policy.plans.size, has_ladder(policy.plans, country.endings, spans)
  proved require every prices: List<Price> {
    if is_ladder(policy.plans, country.endings, spans, prices) {
      meets_all(policy, country, prices)
    }
  }

  claim narrows(policy.plans, country, old spans, spans)
  claim any worst: Int {
    worst >= 0 and are_tightened(policy.plans, country, held, old spans, spans, worst - 1, worst)
  }

  Tolerance { below, above } = country.tolerance(policy)
  var too_tight = -1, enough = max(below.units, above.units)
  while too_tight + 1 < enough {
    invariant -1 <= too_tight < enough
    invariant are_tightened(policy.plans, country, held, old spans, spans, too_tight, enough)

    middle = Int((i128(too_tight) + enough) / 2)
    miss = Percent.units(middle)
    tolerance = Tolerance { below: min(below, miss), above: min(above, miss) }
    prove every prices: List<Price> {
      is_tolerable_ladder(policy.plans, country, held, spans, prices, tolerance)
        == is_ladder_within(policy.plans, country, held, old spans, prices, middle)
    }

    if narrowed(policy.plans, country, held, spans, tolerance) is some(tighter) {
      spans = tighter
      enough = middle
    } else {
      too_tight = middle
    }
  }
}

spec fn is_tolerable_ladder(
  plans: [Plan],
  country: Country,
  held: [Bool],
  spans: [Span],
  prices: [Price],
  tolerance: Tolerance,
) -> Bool {
  is_ladder(plans, country.endings, spans, prices) and every at, price in prices {
    held[at]
      or country.fixes(plans[at])
      or is_tolerable(country.keeps(price), country.aim(plans[at]), tolerance)
  }
}

// Returns none if this tolerance leaves no ladder.
fn narrowed(
  plans: Plans,
  country: Country,
  held: [Bool],
  spans: [Span],
  tolerance: Tolerance,
) -> List<Span>? {
  proved require held.size == plans.size, spans.size == plans.size

  claim if result is some(tighter) { narrows(plans, country, spans, tighter) }
  claim every prices: List<Price> {
    (result is some(tighter) and is_ladder(plans, country.endings, tighter, prices))
      == is_tolerable_ladder(plans, country, held, spans, prices, tolerance)
  }

  var tighter = List<Span>()
  for at, span in spans {
    invariant tighter.size == at and every done, tight in tighter {
      every price: Price {
        country.allows(tight, price)
          == (country.allows(spans[done], price)
            and (held[done]
              or country.fixes(plans[done])
              or is_tolerable(country.keeps(price), country.aim(plans[done]), tolerance)))
      }
    }

    band = tolerance.band(country.target(plans[at]))
    is_set = held[at] or country.fixes(plans[at])
    tighter.push(if is_set { span } else { try country.candidates(span, band) })
  }

  if ladder.exists(plans, country.endings, tighter) { tighter } else { none }
}

// Whether the first `count` spans are single prices, which win in turn against every ladder that
// there was.
spec fn are_settled(
  plans: [Plan],
  country: Country,
  was: [Span],
  spans: [Span],
  count: Int,
) -> Bool {
  every at in 0..count {
    spans[at].low == spans[at].high and every other: List<Price> {
      if is_ladder(plans, country.endings, was, other) {
        wins_in_turn(plans, country, spans.map(span => span.low), other, at)
      }
    }
  }
}

// Gives each plan in turn the price that's nearest its target, of those that leave a ladder.
fn settle(plans: Plans, country: Country, edit spans: List<Span>) {
  proved require has_ladder(plans, country.endings, spans)

  claim narrows(plans, country, old spans, spans)
  claim are_settled(plans, country, old spans, spans, plans.size)

  for at, plan in plans {
    invariant narrows(plans, country, old spans, spans)
    invariant every later in at..plans.size { spans[later] == (old spans)[later] }
    invariant are_settled(plans, country, old spans, spans, at)

    highest = ladder.highest(plans, country.endings, spans)
    high = highest[at]
    prove is_ladder(plans, country.endings, spans.with_item_at(at, Span.only(high)), highest)
    low = lowest_possible(plans, country, spans, at, high)
    nearest = country.nearest(Span { low, high }, country.target(plan))
      else panic("both ends are permitted")
    proof possible_between(plans, country, spans, at, low, nearest, high)
    prove every other: List<Price> {
      if is_ladder(plans, country.endings, old spans, other)
          and every done in 0..at { spans[done].low == other[done] } {
        country.allows(Span { low, high }, other[at])
      }
    } by {
      prove is_ladder(plans, country.endings, spans, other)
      prove is_ladder(plans, country.endings, spans.with_item_at(at, Span.only(other[at])), other)
      prove is_possible(plans, country, spans, at, other[at])
    }

    spans[at] = Span.only(nearest)
  }
}

// Returns the lowest price that a plan can have in any ladder, given the highest.
fn lowest_possible(plans: Plans, country: Country, spans: [Span], at: Size, high: Price) -> Price {
  proved require is_possible(plans, country, spans, at, high)

  claim result <= high and is_possible(plans, country, spans, at, result)
  claim every price: Price {
    if is_possible(plans, country, spans, at, price) { result <= price }
  }

  var lowest = high, lower_bound: Size = spans[at].low
  while midway(country.endings, lower_bound, lowest - 1) is some(price) {
    decreases lowest - lower_bound
    invariant every lower: Price {
      if is_possible(plans, country, spans, at, lower) { lower_bound <= lower }
    }

    prove every lower: Price {
      if lower <= price and is_possible(plans, country, spans, at, lower) {
        is_possible(plans, country, spans, at, price)
      }
    } by {
      possible_between(plans, country, spans, at, lower, price, high)
    }

    if can_have(plans, country, spans, at, price) {
      lowest = price
    } else {
      lower_bound = price + 1
    }
  }

  lowest
}

// Whether any ladder in the spans has this price for the plan at this position.
spec fn is_possible(
  plans: [Plan],
  country: Country,
  spans: [Span],
  at: Size,
  price: Price,
) -> Bool {
  at < spans.size
    and spans[at].low <= price <= spans[at].high
    and has_ladder(plans, country.endings, spans.with_item_at(at, Span.only(price)))
}

// A plan can have any permitted price between two that it can have.
proof fn possible_between(
  plans: Plans,
  country: Country,
  spans: List<Span>,
  at: Size,
  low: Price,
  price: Price,
  high: Price,
) {
  require is_possible(plans, country, spans, at, low), is_possible(plans, country, spans, at, high)
  require has_ending(country.endings, price), low <= price <= high

  claim is_possible(plans, country, spans, at, price)

  prove every lower: List<Price> {
    every upper: List<Price> {
      if is_ladder(plans, country.endings, spans.with_item_at(at, Span.only(low)), lower)
          and is_ladder(plans, country.endings, spans.with_item_at(at, Span.only(high)), upper) {
        is_possible(plans, country, spans, at, price)
      }
    }
  } by {
    highest = ladder.highest(plans, country.endings, spans)
    ladder.can_raise(plans, country.endings, spans, lower, highest, at, price)
  }
}

fn can_have(plans: Plans, country: Country, spans: [Span], at: Size, price: Price) -> Bool {
  proved require at < spans.size, spans.size == plans.size

  claim result == is_possible(plans, country, spans, at, price)

  var pinned = copy spans
  pinned[at] = Span.only(price)
  spans[at].low <= price <= spans[at].high and ladder.exists(plans, country.endings, pinned)
}
