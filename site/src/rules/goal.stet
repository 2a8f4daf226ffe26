// Works backward from what a seller wants to keep, to the price that gets it. This file has what's
// promised of that price, and search.stet has how it's found.
import ./bands { Limit }
import ./costs
import ./home { Home, max_total, most_of_cost, selling_costs_never_fall }
import ./jumps
import ./money { Amount, Usd, max_amount, stride }
import ./offer { Offer }

part search, proofs/search

// A suggested price is a whole number of these.
pub table Step | cents: Int {
  dollar       | 1_00
  hundred      | 100_00
  thousand     | 1000_00
}

// The claims below read the sizes from that table, so this keeps a slip there from passing them.
claim Step.dollar.cents == 100
  and Step.hundred.cents == 100 * 100
  and Step.thousand.cents == 1000 * 100

pub type Answer = price(Amount) | out_of_reach | costs_too_high

// Past this share of the price, the search would crawl, and a rate has surely been mistyped.
pub const max_cost_percent = 90

// Finds the lowest price at which the seller keeps `goal`, on the offer's other terms.
pub fn price_for(home: Home, offer: Offer, goal: Amount, step: Step) -> Answer {
  require home.is_in_range()
  claim never panics
  claim terminates

  // The price really yields the goal.
  claim if result is :price(price) { home.proceeds(Offer { ..offer, price }) >= goal }
  claim if result is :price(price) { price.units % step.cents == 0 }

  // If any round price yields it, then that one or a lower one is found.
  claim every price: Amount {
    if home.proceeds(Offer { ..offer, price }) >= goal and price.units % step.cents == 0 {
      result is :costs_too_high or (result is :price(found) and found <= price)
    }
  }

  spec counted_cents = home.costs.sum(cost => cost.steepest_cents())
    + max_amount.units * offer.buyer_agent.units / 1_000_000
  claim (result is :costs_too_high) == (counted_cents * 100 > max_amount.units * 90)

  limit = money.percent_of(max_amount, max_cost_percent)
  if steepest_costs(home, offer) > limit.units { return :costs_too_high }
  price =
    lowest_price(home, offer, goal + home.settlements(offer), step, 0) else return :out_of_reach
  :price(price)
}

// Returns the cents that commissions and fees would take of the highest price, if each rose all the
// way at its steepest.
fn steepest_costs(home: Home, offer: Offer) -> i128 {
  home.costs.sum(cost => i128(cost.at_steepest().units))
    + money.percent_of(max_amount, offer.buyer_agent).units
}

// Just over `jump`, the goal is missed until `until`, or at every higher price if that's none.
pub data Miss { jump: Limit, until: Amount? }

spec fn meets(home: Home, offer: Offer, goal: Amount, price: Amount) -> Bool {
  home.proceeds(Offer { ..offer, price }) >= goal
}

spec fn is_missed_over(home: Home, offer: Offer, goal: Amount, jump: Limit) -> Bool {
  not meets(home, offer, goal, Usd.units(jump.units + 1))
}

// Finds the jumps at or above the suggested price where one cent more misses the goal.
pub fn misses_from(
  home: Home,
  offer: Offer,
  goal: Amount,
  step: Step,
  suggested: Amount,
) -> List<Miss> {
  require home.is_in_range()
  claim never panics
  claim terminates

  // Each is named once, lowest first, and no other is.
  claim every jump: Limit {
    (any miss in result { miss.jump == jump })
      == (jumps.is_jump(home, jump)
        and jump >= suggested
        and is_missed_over(home, offer, goal, jump))
  }

  claim every i, miss in result {
    every j in 0..i { result[j].jump < miss.jump }
  }

  // The price that ends a miss is a round one above its jump, and really yields the goal.
  claim every miss in result {
    if miss.until is some(until) {
      until > miss.jump and until.units % step.cents == 0 and meets(home, offer, goal, until)
    }
  }

  // If any such price yields it, then that one or a lower one is given.
  claim every miss in result {
    every price: Amount {
      if price > miss.jump and price.units % step.cents == 0 and meets(home, offer, goal, price) {
        miss.until is some(until) and until <= price
      }
    }
  }

  needed = goal + home.settlements(offer)
  var misses = List<Miss>()
  limits = jumps.jumps_of(home)
  for i, jump in limits {
    invariant every miss in misses {
      limits[..i].has(miss.jump)
        and miss.jump >= suggested
        and is_missed_over(home, offer, goal, miss.jump)
    }

    invariant every done in limits[..i] {
      if done >= suggested and is_missed_over(home, offer, goal, done) {
        any miss in misses { miss.jump == done }
      }
    }

    over = jump + 0.01
    if jump < suggested or home.net_price(offer, over) >= needed { continue }

    // A jump that comes before the end of the last miss shares that end, which saves a search.
    until = match misses.last() {
      some(last) if jump < (last.until else max_amount) => last.until
      else => lowest_price(home, offer, needed, step, over)
    }

    misses.push(Miss { jump, until })
  }

  misses
}
