// Works backward from what a seller wants to keep, to the price that gets it.
import ./money { Amount, Percent, Usd, max_amount }
import ./proceeds { Home, Offer }

// A suggested price is a whole number of these.
pub table Step | cents: Int {
  dollar       | 1_00
  hundred      | 100_00
  thousand     | 1000_00
}

// The claims below read the sizes from that table, so this keeps a slip there from passing them.
claim Step.dollar.cents == 100
  and Step.hundred.cents == 100 * 100
  and Step.thousand.cents == 1000 * 100

pub type Answer = price(Amount) | out_of_reach | costs_too_high

// Past this share of the price, the search would crawl, and a rate has surely been mistyped.
pub const max_cost_percent = 90

// Finds the lowest price at which the seller keeps `goal`, on the offer's other terms.
pub fn price_for(home: Home, offer: Offer, goal: Amount, step: Step) -> Answer {
  require home.is_in_range()
  claim never panics
  claim terminates

  // The price really yields the goal.
  claim if result is :price(price) { home.proceeds(Offer { ..offer, price }) >= goal }
  claim if result is :price(price) { price.units % step.cents == 0 }

  // If any round price yields it, then that one or a lower one is found.
  claim every price: Amount {
    if home.proceeds(Offer { ..offer, price }) >= goal and price.units % step.cents == 0 {
      result is :costs_too_high or (result is :price(found) and found <= price)
    }
  }

  spec counted_cents = home.costs.sum(cost => cost.steepest_cents())
    + max_amount.units * offer.buyer_agent.units / 1_000_000
  claim (result is :costs_too_high) == (counted_cents * 100 > max_amount.units * 90)

  counted = home.costs.sum(cost => i128(cost.at_steepest().units))
    + money.percent_of(max_amount, offer.buyer_agent).units
  if counted > money.percent_of(max_amount, max_cost_percent).units { return :costs_too_high }

  price = lowest_price(home, offer.buyer_agent, goal + home.settlements(offer), step)
    else return :out_of_reach
  :price(price)
}

// Finds the lowest price that leaves `needed` after the selling costs.
//
// A higher price can leave less, as when one more dollar starts a new tax bracket, so a binary
// search could miss it. But costs never fall as the price rises. So a price that's $800 short has
// to go up by at least $800, and raising it by just its shortfall never jumps over the answer.
fn lowest_price(home: Home, buyer_agent: Percent, needed: Usd, step: Step) -> Amount? {
  require home.is_in_range()
  require needed.units.abs() <= proceeds.max_total.units + 3 * max_amount.units
  claim if result is some(found) { is_enough(home, buyer_agent, needed, step, found) }
  claim every other: Amount {
    if is_enough(home, buyer_agent, needed, step, other) {
      result is some(found) and found <= other
    }
  }

  var price: Amount = 0
  loop {
    invariant price.units % step.cents == 0
    invariant every other: Amount {
      if is_enough(home, buyer_agent, needed, step, other) { price <= other }
    }

    decreases max_amount.units - price.units

    shortfall = needed - (price - home.selling_costs(price, buyer_agent))
    if shortfall <= 0 { return price }
    proof proceeds.selling_costs_never_fall(home, buyer_agent, price)
    price = try Amount.of(price + round_up(shortfall, step))
  }
}

fn round_up(amount: Usd, step: Step) -> Usd {
  Usd.units(amount.units.ceil_div(step.cents) * step.cents)
}

spec fn is_enough(
  home: Home,
  buyer_agent: Percent,
  needed: Usd,
  step: Step,
  price: Amount,
) -> Bool {
  price.units % step.cents == 0
    and price.units - home.selling_cents(price, buyer_agent) >= needed.units
}
