import ./helpers { day, largest_loans, summer_sale }

test "each loan's refund is held to its own payoff before they're added up" {
  var sale = summer_sale()
  sale.home.loans.push(Loan {
    id: 2,
    name: "Small",
    payoff: 500,
    good_through: day("2027-08-14"),
    daily_interest: 10,
  })

  expect sale.offers.map(offer => sale.home.refund(offer)) == [1400, 300]
  expect sale.offers.map(offer => sale.home.proceeds_with_refund(offer)) == [180_900, 180_470]
}

test "a refund is the same whoever has the closing day" {
  sale = summer_sale()
  home = Home { ..sale.home, closing_day_owner: each(Party.all) }
  expect sale.offers.map(offer => home.refund(offer)) == [900, 0]
}

test "a century of the highest interest refunds just the payoffs" {
  home = Home {
    loans: largest_loans(2464).map(loan => Loan { ..loan, good_through: days.latest_day }),
  }

  offer = Offer { id: 1, price: 0, closing_day: day("2000-01-01") }
  expect home.refund(offer) == 2_464_000_000_000 and home.proceeds_with_refund(offer) == 0
}
