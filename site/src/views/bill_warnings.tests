// The warnings that a repeating bill starts too late, wherever on the page they're shown.
import test_tabs { css, open_tab }
import ../page_helpers { kept, open_with, price_warnings, sheet_row, summary_warnings, total_cells }
import ../rules/bills { Bill, Cycle, Payment }
import ../rules/days { Day, Party }
import ../rules/helpers { day, small_home, summer_sale }
import ../rules/home { Home }
import ../rules/money { Amount }
import ../rules/offer { Offer }
import ../rules/sale { Sale }

with test_tabs

const tax_warning = "Not counted: any Property tax before Jul 1, 2027."

test "an offer that closes before the tax year is warned, in its summary and with its price" {
  tab = open_with(summer_sale())
  expect total_cells(tab) == ["$180,000.00", "$180,670.00"]
  expect tab.texts(css(".goal strong")) == ["$400,000", "$400,300"]
  expect summary_warnings(tab) == [tax_warning]
  expect price_warnings(tab, 0) == [tax_warning] and price_warnings(tab, 1).is_empty()

  tab.click("Baker $180,670.00")
  expect summary_warnings(tab).is_empty()
  tab.set_printing(true)
  expect price_warnings(tab, 0) == [tax_warning] and price_warnings(tab, 1).is_empty()
}

test "starting the tax a year earlier counts it, and ends the warning" {
  tab = open_with(summer_sale())
  tab.click("Edit Property tax")
  tab.type("First day it covers", "2026-07-01")
  tab.click("Save")
  expect tab.count(css(".warning")) == 0
  expect total_cells(tab) == ["$173,000.88", "$173,350.00"]
  expect tab.texts(css(".goal strong")) == ["$407,400", "$408,000"]
}

test "a closing on the eve of the tax year is warned only if that day is the buyer's" {
  tab = open_with(summer_sale())
  tab.type("Closing day", "2027-06-30")
  expect summary_warnings(tab) == [tax_warning] and price_warnings(tab, 0) == [tax_warning]
  expect kept(tab) == "$180,000.00"
  tab.type("The closing day belongs to", "The seller")
  expect tab.count(css(".warning")) == 0 and kept(tab) == "$180,000.00"
}

test "each repeating bill gets a sentence, and one that comes once gets none" {
  var sale = summer_sale()
  tax = sale.home.bills[0]
  sale.home.bills += [
    Bill {
      ..tax,
      id: 2,
      name: "HOA dues",
      amount: 90,
      first_day: day("2027-08-01"),
      term: :repeats(:monthly),
    },
    Bill {
      ..tax,
      id: 3,
      name: "Assessment",
      amount: 1200,
      first_day: day("2027-09-01"),
      term: :once(day("2027-12-31")),
    },
  ]

  tab = open_with(sale)
  dues_warning = "Not counted: any HOA dues before Aug 1, 2027."
  expect summary_warnings(tab) == [tax_warning, dues_warning]
  expect price_warnings(tab, 0) == [tax_warning, dues_warning]
  tab.click("Baker $180,670.00")
  expect summary_warnings(tab) == [dues_warning] and price_warnings(tab, 1) == [dues_warning]
  expect total_cells(tab) == ["$180,000.00", "$180,670.00"]
  expect sheet_row(tab, "Assessment")
    == ["— earlier bill not counted", "— earlier bill not counted"]
}

test "a seller who has to bring money is still warned" {
  sale = summer_sale()
  tab = open_with(Sale { ..sale, offers: [Offer { ..sale.offers[0], price: 200_000 }] })
  expect tab.texts(css(".summary h2")) == ["The seller has to bring $10,000.00"]
  expect summary_warnings(tab) == [tax_warning] and price_warnings(tab, 0) == [tax_warning]
  expect tab.texts(css(".goal strong")) == ["$400,000"]
}

test "an offer with no price yet is warned, even of a bill of $0" {
  var sale = summer_sale()
  sale.offers[0].price = 0
  sale.home.bills[0].amount = 0
  tab = open_with(sale)
  expect summary_warnings(tab) == [tax_warning] and price_warnings(tab, 0) == [tax_warning]
}

test "the sheet itself says that a closing before the tax year leaves the tax out" {
  tab = open_tab("/")
  tab.type("Closing day", "2026-12-30")
  expect sheet_row(tab, "Property tax")[0] == "— earlier bill not counted"
}

test "an offer's column warns just when the buyer has a day before the bill starts" {
  payment = each(Payment.all)
  owner = each(Party.all)
  dues = Bill { ..small_home().bills[1], payment }
  days = ["2027-02-27", "2027-02-28", "2027-03-01"]
  tab = open_with(Sale {
    home: Home { bills: [dues], closing_day_owner: owner },
    offers: List.filled_by(3, id => Offer { id, price: 1, closing_day: day(days[id]) }),
  })

  expect sheet_row(tab, "Dues").map(cell => cell.ends_with("earlier bill not counted"))
    == [true, owner == :buyer, false]
}

// With so few days, a closing often falls on a bill's first day or next to it.
type JulyDay = Int where 1 <= it <= 4
data DrawnBill { first: JulyDay, cycle: Cycle?, payment: Payment, amount: Amount }
data DrawnOffer { closing: JulyDay, price: Amount }
type DrawnBills = List<DrawnBill> where it.size <= 4
type DrawnOffers = List<DrawnOffer> where 1 <= it.size <= 3

fn july(number: JulyDay) -> Day { day("2027-07-0{number}") }

// The ids run backward, so that they don't give the sheet's order.
fn july_sale(bills: DrawnBills, offers: DrawnOffers, owner: Party) -> Sale {
  Sale {
    home: Home {
      bills: List.filled_by(bills.size, i => Bill {
        id: bills.size - i,
        name: "Bill {i}",
        amount: bills[i].amount,
        first_day: july(bills[i].first),
        term: if bills[i].cycle is some(cycle) { :repeats(cycle) } else { :once(july(4)) },
        payment: bills[i].payment,
      }),
      closing_day_owner: owner,
    },
    offers: List.filled_by(offers.size, id => Offer {
      id,
      price: offers[id].price,
      closing_day: july(offers[id].closing),
    }),
  }
}

fn expected_warnings(bills: DrawnBills, offer: DrawnOffer, owner: Party) -> List<Text> {
  var warnings = List<Text>()
  for i, bill in bills {
    eve = bill.first - 1
    has_buyer_moved_in = offer.closing < eve or (offer.closing == eve and owner == :buyer)
    if bill.cycle is not none and has_buyer_moved_in {
      warnings.push("Not counted: any Bill {i} before Jul {bill.first}, 2027.")
    }
  }

  warnings
}

test "every summary and suggested price names just the repeating bills that start too late" (
  bills: DrawnBills,
  offers: DrawnOffers,
  owner: Party,
) {
  set_time_limit(5m)
  tab = open_with(july_sale(bills, offers, owner))
  for i, offer in offers {
    expected = expected_warnings(bills, offer, owner)
    has_price = tab.is_visible(css(".goal li:nth-child({i + 1}) strong"))
    expect price_warnings(tab, i) == if has_price { expected } else { [] }
    tab.click(css("[role=tab]:nth-child({i + 1})"))
    expect summary_warnings(tab) == expected
  }
}
