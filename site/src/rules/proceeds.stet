// What a seller keeps from an offer.
part of home

// Returns what the seller walks away with. It's negative if they have to bring money to closing.
pub fn Home.proceeds(self, offer: Offer) -> Usd {
  require @is_in_range()
  claim never panics
  claim terminates

  // Each cost, loan, credit and bill is counted once, at this offer's price and closing.
  spec closing = Closing { day: offer.closing_day, belongs_to: @closing_day_owner }
  claim result.units
    == offer.price.units
      - @selling_cents(offer, offer.price)
      - @loans.sum(loan => loan.due_on(offer.closing_day).units)
      - offer.repair_credit.units
      + @bills.sum(bill => bill.credit(closing).units)

  @net_price(offer, offer.price) - @settlements(offer)
}

// Returns the interest that the lenders send back after closing, which is no part of the proceeds.
pub fn Home.refund(self, offer: Offer) -> Usd {
  require @is_in_range()
  claim never panics
  claim terminates
  claim result.units == @loans.sum(loan => loan.refund(offer.closing_day).units)
  claim 0 <= result.units <= @loans.sum(loan => loan.payoff.units)

  proof refunds_fit(self, offer.closing_day)
  @loans.sum(loan => loan.refund(offer.closing_day))
}

// Returns what the seller has once that refund has come.
pub fn Home.proceeds_with_refund(self, offer: Offer) -> Usd {
  require @is_in_range()
  claim never panics
  claim terminates
  claim result.units == @proceeds(offer).units + @refund(offer).units

  // The refund only gives back some of what the payoffs took, so this can't overflow.
  prove @refund(offer).units <= @loans.sum(loan => loan.due_on(offer.closing_day).units)
  proof bills_fit(self, @closing(offer))
  proof costs_fit(self, offer.price)
  @proceeds(offer) + @refund(offer)
}

// Returns the price less its selling costs, as it would be if the offer were at `price`. It's all
// of the proceeds that depends on the price.
pub fn Home.net_price(self, offer: Offer, price: Amount) -> Usd {
  require @is_in_range()
  claim never panics
  claim result.units == @net_cents(offer, price)

  price - @selling_costs(offer, price)
}

// Adds up the commissions, taxes, fees and closing cost help at that price.
fn Home.selling_costs(self, offer: Offer, price: Amount) -> Usd {
  require @is_in_range()
  claim never panics
  claim result.units == @selling_cents(offer, price)
  claim 0 <= result.units <= @costs.sum(most_of_cost) + 2 * money.max_amount.units

  proof costs_fit(self, price)
  @costs.sum(cost => cost.at(price))
    + money.percent_of(price, offer.buyer_agent)
    + offer.closing_help.at(price)
}

// Adds up the rest, which is what the seller owes to lenders and to the buyer.
pub fn Home.settlements(self, offer: Offer) -> Usd {
  require @is_in_range()
  claim never panics
  claim result.units.abs()
    <= @loans.sum(most_of_loan) + @bills.sum(most_of_bill) + money.max_amount.units

  closing = @closing(offer)
  proof loans_fit(self, offer.closing_day)
  proof bills_fit(self, closing)
  payoffs = @loans.sum(loan => loan.due_on(offer.closing_day))

  // The prover can't rule out an overflow inside a `sum` here, so this is a loop.
  var bill_credits: Usd = 0
  for i, bill in @bills {
    invariant bill_credits.units == @bills[..i].sum(it => it.credit(closing).units)

    prove @bills[..i + 1].sum(it => it.credit(closing).units).abs() <= max_total.units
    bill_credits += bill.credit(closing)
  }

  payoffs + offer.repair_credit - bill_credits
}

// What the selling costs should come to, in cents.
pub spec fn Home.selling_cents(self, offer: Offer, price: Amount) -> Int {
  @costs.sum(cost => cost.cents_at(price))
    + (price.units * offer.buyer_agent.units + 500_000) / 1_000_000
    + offer.closing_help.cents_at(price)
}

// What the net price should come to, in cents.
pub spec fn Home.net_cents(self, offer: Offer, price: Amount) -> Int {
  price.units - @selling_cents(offer, price)
}

// The search for a price relies on this.
pub proof fn selling_costs_never_fall(home: Home, offer: Offer, low: Amount) {
  claim every high: Amount {
    if low <= high {
      home.selling_cents(offer, low) <= home.selling_cents(offer, high)
    }
  } by {
    // No single cost falls.
    prove every cost in home.costs { cost.cents_at(low) <= cost.cents_at(high) } by {
      // That holds however it's charged, and whatever its minimum and maximum.
      costs.never_falls(cost, low, high)
    }

    // So nor does their sum.
    sum_le(home.costs, cost => cost.cents_at(low), cost => cost.cents_at(high))
  }
}
