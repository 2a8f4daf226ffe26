// The sales, and parts of sales, that tests start from.
import time
import ./bands { Band, Bands, Limit, Reach }
import ./bills { Bill }
import ./costs { Cost }
import ./days { Closing, Day, Party }
import ./home { Home }
import ./loans { Loan }
import ./money { Percent, Rate, Usd, max_amount }
import ./offer { Offer }
import ./sale { Sale }

pub fn day(text: Str) -> Day { time.Date.parse(text) else panic("that isn't a date") }

pub fn closing_on(text: Str, belongs_to: Party = :buyer) -> Closing {
  Closing { day: day(text), belongs_to }
}

// The tax is $10 a day, and so are March's dues.
pub fn small_home() -> Home {
  Home {
    costs: [
      Cost { id: 1, name: "Stamps", kind: :fee, basis: :per_bracket(5, :five_hundred) },
      Cost { id: 2, name: "Agent", kind: :commission, basis: :percent(3) },
      Cost { id: 3, name: "Title", kind: :fee, basis: :flat(900) },
    ],
    loans: [
      Loan {
        id: 4,
        name: "Mortgage",
        payoff: 100_000,
        good_through: day("2027-03-01"),
        daily_interest: 20,
      },
    ],
    bills: [
      Bill {
        id: 5,
        name: "Tax",
        amount: 3650,
        first_day: day("2027-01-01"),
        term: :repeats(:yearly),
        payment: :unpaid,
      },
      Bill {
        id: 6,
        name: "Dues",
        amount: 310,
        first_day: day("2027-03-01"),
        term: :repeats(:monthly),
        payment: :prepaid,
      },
    ],
  }
}

pub fn small_offer() -> Offer {
  Offer {
    id: 7,
    price: 300_000,
    closing_day: day("2027-03-22"),
    buyer_agent: 2,
    repair_credit: 1500,
    closing_help: :dollars(700),
  }
}

// Adams closes before the tax year starts, and a month before the payoff quote runs out.
pub fn summer_sale() -> Sale {
  Sale {
    home: Home {
      costs: [Cost { id: 1, name: "Listing agent", kind: :commission, basis: :percent(2.5) }],
      loans: [
        Loan {
          id: 1,
          name: "Mortgage",
          payoff: 200_000,
          good_through: day("2027-07-15"),
          daily_interest: 30,
        },
      ],
      bills: [
        Bill {
          id: 1,
          name: "Property tax",
          amount: 7320,
          first_day: day("2027-07-01"),
          term: :repeats(:yearly),
          payment: :unpaid,
        },
      ],
    },
    offers: [
      Offer {
        id: 1,
        buyer: "Adams",
        price: 400_000,
        closing_day: day("2027-06-15"),
        buyer_agent: 2.5,
      },
      Offer {
        id: 2,
        buyer: "Baker",
        price: 401_000,
        closing_day: day("2027-07-15"),
        buyer_agent: 2.5,
      },
    ],
    goal: 180_000,
  }
}

// By the end of 2099, each comes to $36,525 billion. 2,464 of them are just in range.
pub fn largest_loans(count: Size) -> List<Loan> {
  List.filled_by(count, id => Loan {
    id,
    name: "Loan {id}",
    payoff: max_amount,
    good_through: day("2000-01-01"),
    daily_interest: max_amount,
  })
}

pub fn two_bands(rate: Percent, limit: Limit, top_rate: Percent, reach: Reach) -> Bands {
  Bands { lower: [Band { rate, limit }], top_rate, reach }
}

// 1.0625% up to $100,000,000.25, and a point more for each further $100 million.
pub fn ten_bands() -> Bands {
  lower = List.filled_by(9, i => Band {
    rate: Rate(i) + 1.0625,
    limit: Usd((i + 1) * 100_000_000) + 0.25,
  })

  Bands { lower, top_rate: 10.0625, reach: :whole_price }
}

// With no fees or bills, Adams leaves $198,750.00, Baker $208,250.00 and Clark $193,050.00.
pub fn plain_sale() -> Sale {
  closing_day = day("2027-07-15")
  offer = Offer { id: 1, buyer: "Adams", price: 525_000, closing_day, buyer_agent: 2.5 }
  Sale {
    home: Home {
      costs: [Cost { id: 1, name: "Listing agent", kind: :commission, basis: :percent(2.5) }],
      loans: [
        Loan {
          id: 1,
          name: "Mortgage",
          payoff: 300_000,
          good_through: closing_day,
          daily_interest: 0,
        },
      ],
    },
    offers: [
      offer,
      Offer { ..offer, id: 2, buyer: "Baker", price: 535_000 },
      Offer { ..offer, id: 3, buyer: "Clark", price: 519_000 },
    ],
  }
}

// The city's tax jumps just above Adams's price, so Baker offers more and leaves less.
pub fn city_sale() -> Sale {
  var sale = Sale { ..plain_sale(), goal: 169_000 }
  tax = two_bands(1, 500_000, 1.425, :whole_price)
  sale.home.costs.push(Cost { id: 2, name: "City tax", kind: :fee, basis: :by_bands(tax) })
  for i, price in [500_000, 501_000, 510_000] { sale.offers[i].price = Usd(price) }
  sale
}

// Another home's sheet, whose loan has the same id as the plain sale's Mortgage.
pub fn equity_sale() -> Sale {
  var sale = plain_sale()
  sale.home.loans[0] = Loan { ..sale.home.loans[0], name: "Equity line", payoff: 90_000 }
  sale
}

// Adams asks for a percentage toward closing costs, and Baker for dollars.
pub fn help_sale() -> Sale {
  var sale = Sale { ..plain_sale(), goal: 169_000 }
  sale.offers = [
    Offer { ..sale.offers[0], price: 462_000, repair_credit: 1500, closing_help: :percent(3) },
    Offer { ..sale.offers[1], price: 455_000, closing_help: :dollars(5000) },
  ]
  sale
}

// Generated bands are seldom in order, so these are drawn as widths. With so few of those, two
// charges often share a limit.
type Width = Int where 1 <= it <= 6
pub data DrawnBands { lower: List<(Width, u8)>, top: u8, reach: Reach } where 1 <= lower.size <= 9

// The limits are whole numbers of `unit`, and the rates are under 29%.
pub fn bands_from(drawn: DrawnBands, unit: Usd) -> Bands {
  var sizes = drawn.lower.map(((_, size)) => size) + [drawn.top]
  if drawn.reach == :whole_price { sizes.sort() }
  rates = sizes.map(size => Rate.units(Int(size) * 1111))
  lower = List.filled_by(drawn.lower.size, i => Band {
    rate: rates[i],
    limit: unit * drawn.lower[..=i].sum(((width, _)) => width),
  })

  Bands { lower, top_rate: rates[lower.size], reach: drawn.reach }
}
