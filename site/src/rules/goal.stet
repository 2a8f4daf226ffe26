// Works backward from what a seller wants to keep, to the price that gets it.
import ./bands { Limit }
import ./costs
import ./home { Home, max_total, most_of_cost, selling_costs_never_fall }
import ./jumps
import ./money { Amount, Percent, Usd, max_amount, stride }
import ./offer { Offer }

part proofs/goal

// A suggested price is a whole number of these.
pub table Step | cents: Int {
  dollar       | 1_00
  hundred      | 100_00
  thousand     | 1000_00
}

// The claims below read the sizes from that table, so this keeps a slip there from passing them.
claim Step.dollar.cents == 100
  and Step.hundred.cents == 100 * 100
  and Step.thousand.cents == 1000 * 100

pub type Answer = price(Amount) | out_of_reach | costs_too_high

// Past this share of the price, the search would crawl, and a rate has surely been mistyped.
pub const max_cost_percent = 90

// Finds the lowest price at which the seller keeps `goal`, on the offer's other terms.
pub fn price_for(home: Home, offer: Offer, goal: Amount, step: Step) -> Answer {
  require home.is_in_range()
  claim never panics
  claim terminates

  // The price really yields the goal.
  claim if result is :price(price) { home.proceeds(Offer { ..offer, price }) >= goal }
  claim if result is :price(price) { price.units % step.cents == 0 }

  // If any round price yields it, then that one or a lower one is found.
  claim every price: Amount {
    if home.proceeds(Offer { ..offer, price }) >= goal and price.units % step.cents == 0 {
      result is :costs_too_high or (result is :price(found) and found <= price)
    }
  }

  spec counted_cents = home.costs.sum(cost => cost.steepest_cents())
    + max_amount.units * offer.buyer_agent.units / 1_000_000
  claim (result is :costs_too_high) == (counted_cents * 100 > max_amount.units * 90)

  if is_steep(home, offer) { return :costs_too_high }
  price =
    lowest_price(home, offer, goal + home.settlements(offer), step, 0) else return :out_of_reach
  :price(price)
}

// Just over `jump`, the goal is missed until `until`, or at every higher price if that's none.
pub data Miss { jump: Limit, until: Amount? }

spec fn meets(home: Home, offer: Offer, goal: Amount, price: Amount) -> Bool {
  home.proceeds(Offer { ..offer, price }) >= goal
}

spec fn is_missed_over(home: Home, offer: Offer, goal: Amount, jump: Limit) -> Bool {
  not meets(home, offer, goal, Usd.units(jump.units + 1))
}

// Finds the jumps at or above the suggested price where one cent more misses the goal.
pub fn misses_from(
  home: Home,
  offer: Offer,
  goal: Amount,
  step: Step,
  suggested: Amount,
) -> List<Miss> {
  require home.is_in_range()
  claim never panics
  claim terminates

  // Each is named once, lowest first, and no other is.
  claim every jump: Limit {
    (any miss in result { miss.jump == jump })
      == (jumps.is_jump(home, jump)
        and jump >= suggested
        and is_missed_over(home, offer, goal, jump))
  }

  claim every i, miss in result {
    every j in 0..i { result[j].jump < miss.jump }
  }

  // The price that ends a miss is a round one above its jump, and really yields the goal.
  claim every miss in result {
    if miss.until is some(until) {
      until > miss.jump and until.units % step.cents == 0 and meets(home, offer, goal, until)
    }
  }

  // If any such price yields it, then that one or a lower one is given.
  claim every miss in result {
    every price: Amount {
      if price > miss.jump and price.units % step.cents == 0 and meets(home, offer, goal, price) {
        miss.until is some(until) and until <= price
      }
    }
  }

  needed = goal + home.settlements(offer)
  var misses = List<Miss>()
  limits = jumps.jumps_of(home)
  for i, jump in limits {
    invariant every miss in misses {
      limits[..i].has(miss.jump)
        and miss.jump >= suggested
        and is_missed_over(home, offer, goal, miss.jump)
    }

    invariant every done in limits[..i] {
      if done >= suggested and is_missed_over(home, offer, goal, done) {
        any miss in misses { miss.jump == done }
      }
    }

    over = jump + 0.01
    if jump < suggested or home.net_price(offer, over) >= needed { continue }

    // A jump that comes before the end of the last miss shares that end, which saves a search.
    until = match misses.last() {
      some(last) if jump < (last.until else max_amount) => last.until
      else => lowest_price(home, offer, needed, step, over)
    }

    misses.push(Miss { jump, until })
  }

  misses
}

// Finds the lowest price, from `least` up, that leaves `needed` after the selling costs.
fn lowest_price(home: Home, offer: Offer, needed: Usd, step: Step, least: Amount) -> Amount? {
  require home.is_in_range()
  require needed.units.abs() + home.costs.sum(most_of_cost)
    <= max_total.units + 3 * max_amount.units
  claim is_lowest(result, home, offer, needed, step, least, max_amount)

  // Help is no commission or fee, so it isn't limited, but a percentage slows a climb just as much.
  if offer.closing_help is :percent(percent) and is_steep(home, offer, also: percent) {
    return leap(home, offer, needed, step, least)
  }

  climb(home, offer, needed, step, least, max_amount)
}

// Says whether commissions and fees, with `also` of the price, count as over 90% of it.
fn is_steep(home: Home, offer: Offer, also: Percent = 0) -> Bool {
  counted = home.costs.sum(cost => i128(cost.at_steepest().units))
    + money.percent_of(max_amount, offer.buyer_agent).units
    + money.percent_of(max_amount, also).units
  counted > money.percent_of(max_amount, max_cost_percent).units
}

// A higher price can leave less, as when one more dollar starts a new tax bracket, so a binary
// search could miss it. But costs never fall as the price rises. So a price that's $800 short has
// to go up by at least $800, and raising it by just its shortfall never jumps over the answer.
fn climb(home: Home, offer: Offer, needed: Usd, step: Step, low: Amount, high: Amount) -> Amount? {
  require home.is_in_range()
  require needed.units.abs() + home.costs.sum(most_of_cost)
    <= max_total.units + 4 * max_amount.units
  claim is_lowest(result, home, offer, needed, step, low, high)

  var price = try Amount.of(round_up(low, step))
  while price <= high {
    invariant price >= low and price.units % step.cents == 0
    invariant every other: Amount {
      if other >= low and is_enough(home, offer, needed, step, other) { price <= other }
    }

    decreases max_amount.units - price.units

    shortfall = needed - home.net_price(offer, price)
    if shortfall <= 0 { return price }
    proof selling_costs_never_fall(home, offer, price)
    price = try Amount.of(price + round_up(shortfall, step))
  }

  none
}

// If the seller keeps almost none of each further dollar, a climb can take a billion turns. So this
// climbs just the first stride of a range. If that falls short by more than the later strides could
// gain, then it leaps over the whole range, and otherwise it tries one that's half as long.
fn leap(home: Home, offer: Offer, needed: Usd, step: Step, least: Amount) -> Amount? {
  require home.is_in_range()
  require needed.units.abs() + home.costs.sum(most_of_cost)
    <= max_total.units + 3 * max_amount.units
  claim is_lowest(result, home, offer, needed, step, least, max_amount)

  var low: Amount = least, high: Amount = max_amount
  loop {
    invariant least <= low <= high
    invariant every other: Amount {
      if other >= least and is_enough(home, offer, needed, step, other) { low <= other }
    }

    decreases (max_amount.units - low.units, high.units - low.units)

    length = high - low
    lowered = needed - most_gain(home, offer, low, high) * (length.units / stride.units)
    match climb(home, offer, lowered, step, low, min(low + stride, high)) {
      some(price) if length < stride => return price
      some(_) => high = low + Usd.units(length.units / 2)
      none => {
        proof first_stride_decides(home, offer, needed, lowered, step, low, high)
        low = try Amount.of(high + 0.01)
        high = min(low + length * 2, max_amount)
      }
    }
  }
}

// No stride from `low` through `high` leaves the seller more than this much better off.
fn most_gain(home: Home, offer: Offer, low: Amount, high: Amount) -> Usd {
  claim 0 <= result <= stride
  claim result.units >= stride.units - least_rise_cents(home, offer, low, high)

  rise = home.costs.sum(cost => i128(cost.least_rise(low, high).units))
    + money.percent_of(stride, offer.buyer_agent).units
    + (offer.closing_help.at(stride) - offer.closing_help.at(0)).units
  if rise >= stride.units { 0 } else { stride - Usd.units(Int(rise)) }
}

fn round_up(amount: Usd, step: Step) -> Usd {
  Usd.units(amount.units.ceil_div(step.cents) * step.cents)
}

spec fn is_enough(home: Home, offer: Offer, needed: Usd, step: Step, price: Amount) -> Bool {
  price.units % step.cents == 0 and home.net_cents(offer, price) >= needed.units
}

// It's the lowest price from `low` through `high` that's enough, or none if there's no such price.
spec fn is_lowest(
  answer: Amount?,
  home: Home,
  offer: Offer,
  needed: Usd,
  step: Step,
  low: Amount,
  high: Amount,
) -> Bool {
  (if answer is some(found) {
    low <= found <= high and is_enough(home, offer, needed, step, found)
  })
    and every other: Amount {
      if low <= other <= high and is_enough(home, offer, needed, step, other) {
        answer is some(found) and found <= other
      }
    }
}
