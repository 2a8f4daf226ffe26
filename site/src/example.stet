// The made-up sale that a first visit shows. Its dates follow today's, so that it never goes stale.
import time
import ./rules/bills { Bill }
import ./rules/costs { Cost }
import ./rules/days { Day }
import ./rules/home { Home }
import ./rules/loans { Loan }
import ./rules/offer { Offer }
import ./rules/sale { Sale }

pub fn example_sale(today: Day) -> Sale {
  Sale {
    address: "Example: 48 Juniper Lane",
    home: home(today),
    offers: offers(today),
    goal: 225_000,
  }
}

// The highest price isn't the best offer, and its closing comes after the prepaid dues run out.
fn offers(today: Day) -> List<Offer> {
  [
    Offer {
      id: 1,
      buyer: "Okafor",
      price: 525_000,
      closing_day: day_in(today, 1, 16),
      buyer_agent: 2.5,
      repair_credit: 3500,
    },
    Offer {
      id: 2,
      buyer: "Lindqvist",
      price: 535_000,
      closing_day: day_in(today, 2, 19),
      buyer_agent: 3,
      repair_credit: 5000,
      closing_help: :dollars(8000),
    },
    Offer {
      id: 3,
      buyer: "Reyes",
      price: 519_000,
      closing_day: day_in(today, 1, 2),
      buyer_agent: 2,
    },
  ]
}

fn home(today: Day) -> Home {
  Home {
    costs: [
      Cost { id: 1, name: "Listing agent", kind: :commission, basis: :percent(2.75) },
      Cost { id: 2, name: "Transfer tax", kind: :fee, basis: :per_bracket(2.28, :five_hundred) },
      Cost { id: 3, name: "Title and escrow", kind: :fee, basis: :flat(1850) },
    ],
    loans: [
      Loan {
        id: 1,
        name: "Mortgage",
        payoff: 268_450.12,
        good_through: day_in(today, 1, 1),
        daily_interest: 31.25,
      },
    ],
    bills: [
      Bill {
        id: 1,
        name: "Property tax",
        amount: 6840,
        first_day: time.Date { year: today.year, month: 1, day: 1 },
        term: :repeats(:yearly),
        payment: :unpaid,
      },
      Bill {
        id: 2,
        name: "HOA dues",
        amount: 540,
        first_day: day_in(today, -1, 1),
        term: :repeats(:quarterly),
        payment: :prepaid,
      },
    ],
  }
}

fn day_in(today: Day, months_ahead: Int, day_of_month: Int) -> Day {
  month = today.plus_months(months_ahead) else panic("today is far from the year 9999")
  month.with_day(day_of_month)
}
