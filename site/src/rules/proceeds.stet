// What a seller keeps from an offer.
import json { Json }
import ./bills { Bill, max_periods }
import ./costs { Cost }
import ./days { Closing, Day, Party }
import ./help { Help }
import ./loans { Loan }
import ./money { Amount, Percent, Usd }

part proofs/proceeds

// What's the same whoever buys.
pub data Home {
  costs: List<Cost> = [],
  loans: List<Loan> = [],
  bills: List<Bill> = [],
  closing_day_owner: Party = :buyer,
}

// What differs from one buyer to the next.
pub data Offer {
  key id: Int,
  buyer: Text = "",
  price: Amount,
  closing_day: Day,
  buyer_agent: Percent = 0,
  repair_credit: Amount = 0,
  closing_help: Help = :dollars(0),
}

pub Offer is Json {
  version = 2

  fn upgrade(take old: OfferV1) -> Offer {
    Offer {
      id: old.id,
      buyer: old.buyer,
      price: old.price,
      closing_day: old.closing_day,
      buyer_agent: old.buyer_agent,
      repair_credit: old.repair_credit,
      closing_help: :dollars(old.closing_help),
    }
  }
}

// An offer in a link or a saved sheet from before its help could be a percentage.
data OfferV1 {
  id: Int,
  buyer: Text = "",
  price: Amount,
  closing_day: Day,
  buyer_agent: Percent = 0,
  repair_credit: Amount = 0,
  closing_help: Amount = 0,
}

pub OfferV1 is Json

pub fn Home.closing(self, offer: Offer) -> Closing {
  Closing { day: offer.closing_day, belongs_to: @closing_day_owner }
}

// Returns the repeating bills that may have an earlier one, which the proceeds leave out.
pub fn Home.bills_starting_late(self, offer: Offer) -> List<Bill> {
  claim never panics
  claim terminates

  // They're those before whose first day the buyer has the home, in the sheet's order.
  spec closing = Closing { day: offer.closing_day, belongs_to: @closing_day_owner }
  claim result == @bills.filter(bill => {
    bill.term is :repeats(_) and closing.owner_on(bill.first_day.day_number() - 1) == :buyer
  })

  // No repeating bill goes unnamed unless the home changes hands within what's divided of it.
  claim every bill in @bills {
    if bill.term is :repeats(_) and not result.has(bill) {
      parts = bill.splits(closing)
      parts[0].period.start <= closing.handover() <= parts[parts.size - 1].period.end
    }
  }

  @bills.filter(bill => bill.term is :repeats(_) and bill.starts_after(@closing(offer)))
}

// A Usd overflows a little past this.
pub const max_total: Usd = 90_000_000_000_000_000

// No line is larger than a century of the highest daily interest.
const max_line_cents = 4_000_000_000_000_000
type LineCents = Int where 0 <= it <= max_line_cents

// These return the most that a line can come to.
pub fn most_of_cost(cost: Cost) -> LineCents { cost.at(money.max_amount).units }

fn most_of_loan(loan: Loan) -> LineCents { loan.due_on(days.latest_day).units }

fn most_of_bill(bill: Bill) -> LineCents { bill.amount.units * max_periods }

// Says whether the lines can be added up at any price and on any closing day.
pub fn Home.is_in_range(self) -> Bool {
  claim never panics
  claim result
    == (@costs.sum(most_of_cost) + @loans.sum(most_of_loan) + @bills.sum(most_of_bill)
      <= max_total.units)

  // No real sheet is turned away.
  claim if @costs.size + @loans.size + @bills.size <= 2000 { result } by {
    sum_bounds(@costs, cost => most_of_cost(cost), 0, max_line_cents)
    sum_bounds(@loans, loan => most_of_loan(loan), 0, max_line_cents)
    sum_bounds(@bills, bill => most_of_bill(bill), 0, max_line_cents)
  }

  @costs.sum(cost => i128(most_of_cost(cost)))
      + @loans.sum(loan => i128(most_of_loan(loan)))
      + @bills.sum(bill => i128(most_of_bill(bill)))
    <= max_total.units
}

// Returns what the seller walks away with. It's negative if they have to bring money to closing.
pub fn Home.proceeds(self, offer: Offer) -> Usd {
  require @is_in_range()
  claim never panics
  claim terminates

  // Each cost, loan, credit and bill is counted once, at this offer's price and closing.
  spec closing = Closing { day: offer.closing_day, belongs_to: @closing_day_owner }
  claim result.units
    == offer.price.units
      - @selling_cents(offer, offer.price)
      - @loans.sum(loan => loan.due_on(offer.closing_day).units)
      - offer.repair_credit.units
      + @bills.sum(bill => bill.credit(closing).units)

  offer.price - @selling_costs(offer, offer.price) - @settlements(offer)
}

// Returns the interest that the lenders send back after closing, which is no part of the proceeds.
pub fn Home.refund(self, offer: Offer) -> Usd {
  require @is_in_range()
  claim never panics
  claim terminates
  claim result.units == @loans.sum(loan => loan.refund(offer.closing_day).units)
  claim 0 <= result.units <= @loans.sum(loan => loan.payoff.units)

  proof refunds_fit(self, offer.closing_day)
  @loans.sum(loan => loan.refund(offer.closing_day))
}

// Returns what the seller has once that refund has come.
pub fn Home.proceeds_with_refund(self, offer: Offer) -> Usd {
  require @is_in_range()
  claim never panics
  claim terminates
  claim result.units == @proceeds(offer).units + @refund(offer).units

  // The refund only gives back some of what the payoffs took, so this can't overflow.
  prove @refund(offer).units <= @loans.sum(loan => loan.due_on(offer.closing_day).units)
  proof bills_fit(self, @closing(offer))
  proof costs_fit(self, offer.price)
  @proceeds(offer) + @refund(offer)
}

// Adds up all that can change with the price, as it would be if the offer were at `price`.
pub fn Home.selling_costs(self, offer: Offer, price: Amount) -> Usd {
  require @is_in_range()
  claim never panics
  claim result.units == @selling_cents(offer, price)
  claim 0 <= result.units <= @costs.sum(most_of_cost) + 2 * money.max_amount.units

  proof costs_fit(self, price)
  @costs.sum(cost => cost.at(price))
    + money.percent_of(price, offer.buyer_agent)
    + offer.closing_help.at(price)
}

// Adds up the rest, which is what the seller owes to lenders and to the buyer.
pub fn Home.settlements(self, offer: Offer) -> Usd {
  require @is_in_range()
  claim never panics
  claim result.units.abs()
    <= @loans.sum(most_of_loan) + @bills.sum(most_of_bill) + money.max_amount.units

  closing = @closing(offer)
  proof loans_fit(self, offer.closing_day)
  proof bills_fit(self, closing)
  payoffs = @loans.sum(loan => loan.due_on(offer.closing_day))

  // The prover can't rule out an overflow inside a `sum` here, so this is a loop.
  var bill_credits: Usd = 0
  for i, bill in @bills {
    invariant bill_credits.units == @bills[..i].sum(it => it.credit(closing).units)

    prove @bills[..i + 1].sum(it => it.credit(closing).units).abs() <= max_total.units
    bill_credits += bill.credit(closing)
  }

  payoffs + offer.repair_credit - bill_credits
}

// What the selling costs should come to, in cents.
pub spec fn Home.selling_cents(self, offer: Offer, price: Amount) -> Int {
  @costs.sum(cost => cost.cents_at(price))
    + (price.units * offer.buyer_agent.units + 500_000) / 1_000_000
    + offer.closing_help.cents_at(price)
}

// The search for a price relies on this.
pub proof fn selling_costs_never_fall(home: Home, offer: Offer, low: Amount) {
  claim every high: Amount {
    if low <= high {
      home.selling_cents(offer, low) <= home.selling_cents(offer, high)
    }
  } by {
    // No single cost falls.
    prove every cost in home.costs { cost.cents_at(low) <= cost.cents_at(high) } by {
      // That holds however it's charged, and whatever its minimum and maximum.
      costs.never_falls(cost, low, high)
    }

    // So nor does their sum.
    sum_le(home.costs, cost => cost.cents_at(low), cost => cost.cents_at(high))
  }
}
