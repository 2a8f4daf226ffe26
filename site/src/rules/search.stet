// How the lowest price is found. It climbs from below, or leaps where a climb would be too slow.
part of goal

// The 90% limit keeps a climb short, but it leaves out help. So the search leaps if that takes the
// costs past this share of the price.
const max_climbing_percent = 90

// A shortfall is `needed` plus the selling costs, less the price, and it mustn't overflow. The
// home's lines come to at most `max_total`, and `needed` adds the goal and the repair credit. A
// leap then lowers it for its climbs, by up to the highest price. A Usd has room for either sum.
const max_needed_cents = max_total.units + 2 * max_amount.units
const max_lowered_cents = max_needed_cents + max_amount.units

// Each search requires `is_in_range` apart from this. Otherwise a build tests that at every turn.
spec fn fits(home: Home, needed: Usd, max_cents: Int) -> Bool {
  needed.units.abs() + home.costs.sum(most_of_cost) <= max_cents
}

// Finds the lowest price, from `least` up, whose net price is at least `needed`.
fn lowest_price(home: Home, offer: Offer, needed: Usd, step: Step, least: Amount) -> Amount? {
  require home.is_in_range()
  proved require fits(home, needed, max_needed_cents)
  claim is_lowest(result, home, offer, needed, step, least, max_amount)

  if is_slow_to_climb(home, offer) { return leap(home, offer, needed, step, least) }
  climb(home, offer, needed, step, least, max_amount)
}

// Help in dollars doesn't grow with the price, but a percentage slows a climb just as a fee does.
fn is_slow_to_climb(home: Home, offer: Offer) -> Bool {
  :percent(help) = offer.closing_help else return false
  steepest_costs(home, offer) + money.percent_of(max_amount, help).units
    > money.percent_of(max_amount, max_climbing_percent).units
}

// A higher price can leave less, as when one more dollar starts a new tax bracket, so a binary
// search could miss it. But costs never fall as the price rises. So a price that's $800 short has
// to go up by at least $800, and raising it by just its shortfall never jumps over the answer.
fn climb(home: Home, offer: Offer, needed: Usd, step: Step, low: Amount, high: Amount) -> Amount? {
  require home.is_in_range()
  proved require fits(home, needed, max_lowered_cents)
  claim is_lowest(result, home, offer, needed, step, low, high)

  var price = try Amount.of(round_up(low, step))
  while price <= high {
    invariant price >= low and price.units % step.cents == 0
    invariant every other: Amount {
      if other >= low and is_enough(home, offer, needed, step, other) { price <= other }
    }

    decreases max_amount.units - price.units

    shortfall = needed - home.net_price(offer, price)
    if shortfall <= 0 { return price }
    proof selling_costs_never_fall(home, offer, price)
    price = try Amount.of(price + round_up(shortfall, step))
  }

  none
}

// If the seller keeps almost none of each further dollar, a climb can take a billion turns. So this
// climbs just the first stride of a range. If that falls short by more than the later strides could
// gain, then it leaps over the whole range, and otherwise it tries one that's half as long.
fn leap(home: Home, offer: Offer, needed: Usd, step: Step, least: Amount) -> Amount? {
  require home.is_in_range()
  proved require fits(home, needed, max_needed_cents)
  claim is_lowest(result, home, offer, needed, step, least, max_amount)

  var low: Amount = least, high: Amount = max_amount
  loop {
    invariant least <= low <= high
    invariant every other: Amount {
      if other >= least and is_enough(home, offer, needed, step, other) { low <= other }
    }

    decreases (max_amount.units - low.units, high.units - low.units)

    length = high - low
    lowered = needed - most_gain(home, offer, low, high) * (length.units / stride.units)
    match climb(home, offer, lowered, step, low, min(low + stride, high)) {
      some(price) if length < stride => return price
      some(_) => high = low + Usd.units(length.units / 2)
      none => {
        proof first_stride_decides(home, offer, needed, lowered, step, low, high)
        low = try Amount.of(high + 0.01)
        high = min(low + length * 2, max_amount)
      }
    }
  }
}

// No stride from `low` through `high` leaves the seller more than this much better off.
fn most_gain(home: Home, offer: Offer, low: Amount, high: Amount) -> Usd {
  claim 0 <= result <= stride
  claim result.units >= stride.units - least_rise_cents(home, offer, low, high)

  rise = home.costs.sum(cost => i128(cost.least_rise(low, high).units))
    + money.percent_of(stride, offer.buyer_agent).units
    + (offer.closing_help.at(stride) - offer.closing_help.at(0)).units
  if rise >= stride.units { 0 } else { stride - Usd.units(Int(rise)) }
}

fn round_up(amount: Usd, step: Step) -> Usd {
  Usd.units(amount.units.ceil_div(step.cents) * step.cents)
}

spec fn is_enough(home: Home, offer: Offer, needed: Usd, step: Step, price: Amount) -> Bool {
  price.units % step.cents == 0 and home.net_cents(offer, price) >= needed.units
}

// It's the lowest price from `low` through `high` that's enough, or none if there's no such price.
spec fn is_lowest(
  answer: Amount?,
  home: Home,
  offer: Offer,
  needed: Usd,
  step: Step,
  low: Amount,
  high: Amount,
) -> Bool {
  (if answer is some(found) {
    low <= found <= high and is_enough(home, offer, needed, step, found)
  })
    and every other: Amount {
      if low <= other <= high and is_enough(home, offer, needed, step, other) {
        answer is some(found) and found <= other
      }
    }
}
