// What a seller keeps from an offer.
import ./bills { Bill }
import ./costs { Cost }
import ./days { Closing, Day, Party }
import ./loans { Loan }
import ./money { Amount, Percent, Usd }

// What's the same whoever buys.
pub data Home {
  costs: List<Cost> = [],
  loans: List<Loan> = [],
  bills: List<Bill> = [],
  closing_day_owner: Party = :buyer,
}

// What differs from one buyer to the next.
pub data Offer {
  key id: Int,
  buyer: Text = "",
  price: Amount,
  closing_day: Day,
  buyer_agent: Percent = 0,
  repair_credit: Amount = 0,
  closing_help: Amount = 0,
}

pub fn Home.closing(self, offer: Offer) -> Closing {
  Closing { day: offer.closing_day, belongs_to: @closing_day_owner }
}

// Returns what the seller walks away with. It's negative if they have to bring money to closing.
pub fn Home.proceeds(self, offer: Offer) -> Usd {
  offer.price - @selling_costs(offer.price, offer.buyer_agent) - @settlements(offer)
}

// Adds up all that can change with the price.
pub fn Home.selling_costs(self, price: Amount, buyer_agent: Percent) -> Usd {
  claim result.units == @selling_cents(price, buyer_agent)

  @costs.sum(cost => cost.at(price)) + money.percent_of(price, buyer_agent)
}

// Adds up the rest, which is what the seller owes to lenders and to the buyer.
pub fn Home.settlements(self, offer: Offer) -> Usd {
  payoffs = @loans.sum(loan => loan.due_on(offer.closing_day))
  bill_credits = @bills.sum(bill => bill.credit(@closing(offer)))
  payoffs + offer.repair_credit + offer.closing_help - bill_credits
}

// What the selling costs should come to, in cents.
pub spec fn Home.selling_cents(self, price: Amount, buyer_agent: Percent) -> Int {
  @costs.sum(cost => cost.cents_at(price)) + (price.units * buyer_agent.units + 500_000) / 1_000_000
}

// The search for a price relies on this.
pub proof fn selling_costs_never_fall(home: Home, buyer_agent: Percent, low: Amount) {
  claim every high: Amount {
    if low <= high {
      home.selling_cents(low, buyer_agent) <= home.selling_cents(high, buyer_agent)
    }
  } by {
    // No single cost falls.
    prove every cost in home.costs { cost.cents_at(low) <= cost.cents_at(high) } by {
      costs.never_falls(cost, low, high)
    }

    // So nor does their sum.
    sum_le(home.costs, cost => cost.cents_at(low), cost => cost.cents_at(high))
  }
}
