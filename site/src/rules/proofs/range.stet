// Shows that no sum overflows, even partway through, for a home that's in range.
part of home

proof fn costs_fit(home: Home, price: Amount) {
  require home.is_in_range()
  claim home.costs.sum(cost => cost.at(price).units).abs() <= home.costs.sum(most_of_cost)
  claim every count in 0..=home.costs.size {
    home.costs[..count].sum(cost => cost.at(price).units).abs() <= max_total.units
  }

  prove every cost in home.costs { cost.at(price).units.abs() <= most_of_cost(cost) } by {
    costs.never_falls(cost, price, money.max_amount)
  }

  running_sums_fit(home.costs, cost => cost.at(price).units, cost => most_of_cost(cost))
}

proof fn loans_fit(home: Home, day: Day) {
  require home.is_in_range()
  claim home.loans.sum(loan => loan.due_on(day).units).abs() <= home.loans.sum(most_of_loan)
  claim every count in 0..=home.loans.size {
    home.loans[..count].sum(loan => loan.due_on(day).units).abs() <= max_total.units
  }

  running_sums_fit(home.loans, loan => loan.due_on(day).units, loan => most_of_loan(loan))
}

proof fn refunds_fit(home: Home, day: Day) {
  require home.is_in_range()
  claim every count in 0..=home.loans.size {
    home.loans[..count].sum(loan => loan.refund(day).units).abs() <= max_total.units
  }

  running_sums_fit(home.loans, loan => loan.refund(day).units, loan => most_of_loan(loan))
}

proof fn bills_fit(home: Home, closing: Closing) {
  require home.is_in_range()
  claim home.bills.sum(bill => bill.credit(closing).units).abs() <= home.bills.sum(most_of_bill)
  claim every count in 0..=home.bills.size {
    home.bills[..count].sum(bill => bill.credit(closing).units).abs() <= max_total.units
  }

  running_sums_fit(home.bills, bill => bill.credit(closing).units, bill => most_of_bill(bill))
}

pub proof fn running_sums_fit<T: Exact>(items: [T], cents: fn(T) -> Int, most: fn(T) -> Int) {
  require every item in items { cents(item).abs() <= most(item) }
  claim every count in 0..=items.size { items[..count].sum(cents).abs() <= items.sum(most) }

  if items.size > 0 { running_sums_fit(items[..items.size - 1], cents, most) }
}

// The lines would fit even if none offset another, so any selection of them does.
pub proof fn lines_fit(home: Home, offer: Offer) {
  require home.is_in_range()

  spec closing = home.closing(offer)
  claim home.costs.sum(cost => cost.at(offer.price).units)
      + home.loans.sum(loan => loan.due_on(offer.closing_day).units)
      + home.bills.sum(bill => bill.credit(closing).units.abs())
    <= max_total.units

  costs_fit(home, offer.price)
}
