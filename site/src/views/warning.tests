import test_tabs { BrowserTab, css, open_tab }
import ../figures { dollars, short_dollars }
import ../page_helpers { copied_link, kept, open_with, sheet_row, total_cells, total_figures }
import ../rules/bands { Bands }
import ../rules/bills { Bill, Cycle, Payment }
import ../rules/costs { Cost }
import ../rules/days { Day, Party }
import ../rules/helpers { DrawnBands, bands_from, city_sale, day, summer_sale, two_bands }
import ../rules/money { Amount, Rate, Usd }
import ../rules/proceeds { Home, Offer }
import ../rules/sale { Sale }

with test_tabs

const tax_warning = "Not counted: any Property tax before Jul 1, 2027."
const city_miss = "Just over $500,000, the goal is missed again until $501,300."

fn summary_warnings(tab: BrowserTab) -> List<Text> { tab.texts(css(".summary .warning p")) }

// The first offer is at position 0.
fn price_warnings(tab: BrowserTab, position: Int) -> List<Text> {
  tab.texts(css(".goal li:nth-child({position + 1}) .warning p"))
}

test "an offer that closes before the tax year is warned, in its summary and with its price" {
  tab = open_with(summer_sale())
  expect total_cells(tab) == ["$180,000.00", "$180,670.00"]
  expect tab.texts(css(".goal strong")) == ["$400,000", "$400,300"]
  expect summary_warnings(tab) == [tax_warning]
  expect price_warnings(tab, 0) == [tax_warning] and price_warnings(tab, 1).is_empty()

  tab.click("Baker $180,670.00")
  expect summary_warnings(tab).is_empty()
  tab.set_printing(true)
  expect price_warnings(tab, 0) == [tax_warning] and price_warnings(tab, 1).is_empty()
}

test "starting the tax a year earlier counts it, and ends the warning" {
  tab = open_with(summer_sale())
  tab.click("Edit Property tax")
  tab.type("First day it covers", "2026-07-01")
  tab.click("Save")
  expect tab.count(css(".warning")) == 0
  expect total_cells(tab) == ["$173,000.88", "$173,350.00"]
  expect tab.texts(css(".goal strong")) == ["$407,400", "$408,000"]
}

test "a closing on the eve of the tax year is warned only if that day is the buyer's" {
  tab = open_with(summer_sale())
  tab.type("Closing day", "2027-06-30")
  expect summary_warnings(tab) == [tax_warning] and price_warnings(tab, 0) == [tax_warning]
  expect kept(tab) == "$180,000.00"
  tab.type("The closing day belongs to", "The seller")
  expect tab.count(css(".warning")) == 0 and kept(tab) == "$180,000.00"
}

test "each repeating bill gets a sentence, and one that comes once gets none" {
  var sale = summer_sale()
  tax = sale.home.bills[0]
  sale.home.bills += [
    Bill {
      ..tax,
      id: 2,
      name: "HOA dues",
      amount: 90,
      first_day: day("2027-08-01"),
      term: :repeats(:monthly),
    },
    Bill {
      ..tax,
      id: 3,
      name: "Assessment",
      amount: 1200,
      first_day: day("2027-09-01"),
      term: :once(day("2027-12-31")),
    },
  ]

  tab = open_with(sale)
  dues_warning = "Not counted: any HOA dues before Aug 1, 2027."
  expect summary_warnings(tab) == [tax_warning, dues_warning]
  expect price_warnings(tab, 0) == [tax_warning, dues_warning]
  tab.click("Baker $180,670.00")
  expect summary_warnings(tab) == [dues_warning] and price_warnings(tab, 1) == [dues_warning]
  expect total_cells(tab) == ["$180,000.00", "$180,670.00"]
  expect sheet_row(tab, "Assessment")
    == ["— earlier bill not counted", "— earlier bill not counted"]
}

test "a seller who has to bring money is still warned" {
  sale = summer_sale()
  tab = open_with(Sale { ..sale, offers: [Offer { ..sale.offers[0], price: 200_000 }] })
  expect tab.texts(css(".summary h2")) == ["The seller has to bring $10,000.00"]
  expect summary_warnings(tab) == [tax_warning] and price_warnings(tab, 0) == [tax_warning]
  expect tab.texts(css(".goal strong")) == ["$400,000"]
}

test "an offer with no price yet is warned, even of a bill of $0" {
  var sale = summer_sale()
  sale.offers[0].price = 0
  sale.home.bills[0].amount = 0
  tab = open_with(sale)
  expect summary_warnings(tab) == [tax_warning] and price_warnings(tab, 0) == [tax_warning]
}

// With so few days, a closing often falls on a bill's first day or next to it.
type JulyDay = Int where 1 <= it <= 4
data DrawnBill { first: JulyDay, cycle: Cycle?, payment: Payment, amount: Amount }
data DrawnOffer { closing: JulyDay, price: Amount }
type DrawnBills = List<DrawnBill> where it.size <= 4
type DrawnOffers = List<DrawnOffer> where 1 <= it.size <= 3

fn july(number: JulyDay) -> Day { day("2027-07-0{number}") }

// The ids run backward, so that they don't give the sheet's order.
fn july_sale(bills: DrawnBills, offers: DrawnOffers, owner: Party) -> Sale {
  Sale {
    home: Home {
      bills: List.filled_by(bills.size, i => Bill {
        id: bills.size - i,
        name: "Bill {i}",
        amount: bills[i].amount,
        first_day: july(bills[i].first),
        term: if bills[i].cycle is some(cycle) { :repeats(cycle) } else { :once(july(4)) },
        payment: bills[i].payment,
      }),
      closing_day_owner: owner,
    },
    offers: List.filled_by(offers.size, id => Offer {
      id,
      price: offers[id].price,
      closing_day: july(offers[id].closing),
    }),
  }
}

fn expected_warnings(bills: DrawnBills, offer: DrawnOffer, owner: Party) -> List<Text> {
  var warnings = List<Text>()
  for i, bill in bills {
    eve = bill.first - 1
    has_buyer_moved_in = offer.closing < eve or (offer.closing == eve and owner == :buyer)
    if bill.cycle is not none and has_buyer_moved_in {
      warnings.push("Not counted: any Bill {i} before Jul {bill.first}, 2027.")
    }
  }

  warnings
}

test "every summary and suggested price names just the repeating bills that start too late" (
  bills: DrawnBills,
  offers: DrawnOffers,
  owner: Party,
) {
  set_time_limit(5m)
  tab = open_with(july_sale(bills, offers, owner))
  for i, offer in offers {
    expected = expected_warnings(bills, offer, owner)
    has_price = tab.is_visible(css(".goal li:nth-child({i + 1}) strong"))
    expect price_warnings(tab, i) == if has_price { expected } else { [] }
    tab.click(css("[role=tab]:nth-child({i + 1})"))
    expect summary_warnings(tab) == expected
  }
}

// Returns the warning under each offer's total, or "" for none. Each summary has to end with it.
fn jump_warnings(tab: BrowserTab) -> List<Text> {
  var warnings = List<Text>()
  for i in 0..tab.count(css("[role=tab]")) {
    under_total = tab.texts(css(".is-total td:nth-child({i + 2}) .warning p"))
    tab.click(css("[role=tab]:nth-child({i + 1})"))
    expect summary_warnings(tab).filter(it => not it.starts_with("Not counted")) == under_total
    warnings.push(under_total.join(" "))
  }

  warnings
}

test "an offer just over a jump is told what the jump would leave" {
  tab = open_with(city_sale())
  expect total_figures(tab) == ["$170,000.00", "$168,810.75", "$177,232.50"]
  expect jump_warnings(tab) == ["", "$500,000 would leave $1,189.25 more.", ""]

  tab.click("Adams $170,000.00")
  tab.type("Sale price", "500,000.01")
  expect sheet_row(tab, "City tax")[0] == "−$7,125.00"
  expect jump_warnings(tab)[0] == "$500,000 would leave $2,124.99 more."
}

test "a tax by slices has no jump to warn of" {
  var sale = city_sale()
  sale.home.costs[1].basis = :by_bands(two_bands(1, 500_000, 1.425, :slice))
  expect open_with(sale).count(css(".warning")) == 0
}

test "a minimum changes what a jump would leave, and a maximum can flatten it" {
  var sale = city_sale()
  sale.home.costs[0].minimum = 12_525
  sale.home.costs[1].maximum = 7200
  tab = open_with(sale)
  expect jump_warnings(tab) == ["", "$500,000 would leave $1,164.25 more.", ""]
  tab.click("Edit City tax")
  tab.type("Maximum", "5,000")
  tab.click("Save")
  expect tab.count(css(".warning")) == 0
}

fn county_sale() -> Sale {
  var sale = city_sale()
  tax = two_bands(0, 505_000, 1, :whole_price)
  sale.home.costs.push(Cost { id: 3, name: "County tax", kind: :fee, basis: :by_bands(tax) })
  sale
}

test "of two jumps, just the one that leaves the most is named" {
  tab = open_with(county_sale())
  expect total_figures(tab)[2] == "$172,132.50"
  expect jump_warnings(tab)[2] == "$505,000 would leave $421.25 more."
  tab.click("Clark $172,132.50")
  tab.type("Sale price", "506,000")
  expect jump_warnings(tab)[2] == "$505,000 would leave $4,124.25 more."
}

test "the warnings about jumps come after those about bills" {
  var sale = city_sale()
  sale.home.bills = [Bill { ..summer_sale().home.bills[0], first_day: day("2027-08-01") }]
  tab = open_with(sale)
  tab.click("Baker $168,810.75")
  bill_warning = "Not counted: any Property tax before Aug 1, 2027."
  expect summary_warnings(tab) == [bill_warning, "$500,000 would leave $1,189.25 more."]
  expect price_warnings(tab, 1) == [bill_warning, city_miss]
}

// Returns the suggested price and then its warnings, which have to be the same for all three
// offers.
fn suggestion(tab: BrowserTab) -> List<Text> {
  cards = List.filled_by(
    3,
    i => tab.texts(css(".goal li:nth-child({i + 1}) strong")) + price_warnings(tab, i),
  )
  expect cards[1] == cards[0] and cards[2] == cards[0]
  cards[0]
}

test "a suggested price says where a higher one misses the goal again" {
  tab = open_with(city_sale())
  expect suggestion(tab) == ["$499,000", city_miss]
  tab.type("Seller's goal", "170,000")
  expect suggestion(tab)
    == ["$500,000", "Just over $500,000, the goal is missed again until $502,300."]
  tab.type("Seller's goal", "170,000.01")
  expect suggestion(tab) == ["$502,300"]
  tab.type("Seller's goal", "167,000")
  expect suggestion(tab) == ["$496,900"]
  tab.type("Seller's goal", "169,000")
  tab.type("In steps of", "$1,000")
  expect suggestion(tab)
    == ["$499,000", "Just over $500,000, the goal is missed again until $502,000."]
}

test "each jump that misses the goal gets a sentence, lowest first" {
  var sale = county_sale()
  if each(false, true) { sale.home.costs.reverse() }
  expect suggestion(open_with(sale))
    == ["$499,000", city_miss, "Just over $505,000, the goal is missed again until $506,700."]
}

test "a miss may never end, and an offer with no suggested price has no warning there" {
  var sale = Sale { ..city_sale(), goal: 900_000_000 }
  sale.home.costs[1].basis = :by_bands(two_bands(0, 950_000_000, 10, :whole_price))
  sale.offers[1].buyer_agent = 4
  sale.offers[2].buyer_agent = 80
  tab = open_with(sale)
  expect tab.texts(css(".goal strong")) == ["$947,684,300"]
  expect tab.texts(css(".goal .warning p")) == ["Just over $950,000,000, the goal is missed again."]
}

test "both warnings count help by percentage at the prices that they name" {
  var sale = Sale { ..city_sale(), goal: 154_000 }
  for edit offer in sale.offers { offer.closing_help = :percent(3) }
  tab = open_with(sale)
  expect jump_warnings(tab) == ["", "$500,000 would leave $1,219.25 more.", ""]
  expect suggestion(tab) == ["$499,000", city_miss]
}

test "a reload and a copied link each give the same sheet" {
  var sale = city_sale()
  if each(false, true) {
    (sale.home.costs[0].minimum, sale.home.costs[1].maximum) = (12_525, 7200)
  }

  tab = open_with(sale)
  before = tab.texts(css("main"))
  expect open_tab(copied_link(tab), browser: "seller").texts(css("main")) == before
  tab.reload()
  expect tab.texts(css("main")) == before and suggestion(tab)[1] == city_miss
}

// The prices are so low that each dollar can be tried. Few prices are near a jump, so the offers
// and the goal are drawn from around the limits, which are all whole numbers of `limit_unit`.
const limit_unit: Usd = 7.50
type Near = Int where 5 <= it <= 10
type LowRate = Int where 0 <= it <= 3
data NearOffer { near: Near, cents_over: u8, buyer_agent: LowRate, credit: u8, help: LowRate? }
type NearOffers = List<NearOffer> where 1 <= it.size <= 3
type DrawnCharges = List<DrawnBands> where it.size <= 2

fn banded_sale(charges: [Bands], offers: NearOffers, goal_near: Near, maximum: u8?) -> Sale {
  var sale = Sale {
    home: Home {
      costs: List.filled_by(charges.size, id => Cost {
        id,
        name: "Tax",
        kind: :fee,
        basis: :by_bands(charges[id]),
      }),
    },
    offers: List.filled_by(offers.size, id => Offer {
      id,
      price: limit_unit * offers[id].near + Usd.units(offers[id].cents_over),
      closing_day: july(1),
      buyer_agent: Rate(offers[id].buyer_agent),
      repair_credit: Usd.units(offers[id].credit),
      closing_help: if offers[id].help is some(rate) { :percent(Rate(rate)) } else { :dollars(0) },
    }),
    step: :dollar,
  }

  sale.home.costs[0].maximum = maximum.map(it => Usd(it))
  sale.goal = kept_at(sale, sale.offers[0], limit_unit * goal_near) - 1
  sale
}

fn kept_at(sale: Sale, offer: Offer, price: Amount) -> Usd {
  sale.home.proceeds(Offer { ..offer, price })
}

fn first_dollar_that_meets(sale: Sale, offer: Offer, from: Int) -> Amount {
  var price: Amount = Usd(from)
  while kept_at(sale, offer, price) < sale.goal { price += 1 }
  price
}

test "each warning about a jump matches trying every price in turn" (
  drawn: DrawnCharges,
  offers: NearOffers,
  goal_near: Near,
  maximum: u8?,
) {
  set_time_limit(5m)
  charges = drawn.map(it => bands_from(it, unit: limit_unit))
    + [two_bands(0, 45, 10, :whole_price), two_bands(1, 52.50, 14, :whole_price)]
  jumps = List.filled_by(55, i => limit_unit * i).filter(price => {
    charges.any(it => it.reach == :whole_price and it.lower.any(band => band.limit == price))
  })

  sale = banded_sale(charges, offers, goal_near, maximum)
  tab = open_with(sale)
  under_totals = jump_warnings(tab)
  for i, offer in sale.offers {
    gains = jumps
      .filter(jump => jump < offer.price)
      .map(jump => (kept_at(sale, offer, jump) - sale.home.proceeds(offer), jump))
    expect under_totals[i] == match gains.max() {
      some((gain, jump)) if gain > 0 => "{short_dollars(jump)} would leave {dollars(gain)} more."
      else => ""
    }

    suggested = first_dollar_that_meets(sale, offer, 0)
    expect tab.texts(css(".goal li:nth-child({i + 1}) strong")) == [short_dollars(suggested)]
    missed =
      jumps.filter(jump => jump >= suggested and kept_at(sale, offer, jump + 0.01) < sale.goal)
    expect price_warnings(tab, i) == missed.map(jump => {
      until = first_dollar_that_meets(sale, offer, jump.to_int(:down) + 1)
      "Just over {short_dollars(jump)}, the goal is missed again until {short_dollars(until)}."
    })
  }
}
