// The warnings that a higher price leaves less, wherever on the page they're shown.
import test_tabs { BrowserTab, css }
import ../figures { dollars, short_dollars }
import ../page_helpers { open_with, price_warnings, sheet_row, summary_warnings, total_figures }
import ../rules/bands { Bands }
import ../rules/bills { Bill }
import ../rules/costs { Cost }
import ../rules/helpers { DrawnBands, bands_from, city_sale, day, summer_sale, two_bands }
import ../rules/home { Home }
import ../rules/money { Amount, Rate, Usd }
import ../rules/offer { Offer }
import ../rules/sale { Sale }

with test_tabs

const city_miss = "Just over $500,000, the goal is missed again until $501,300."

// Returns the warning under each offer's total, or "" for none. Each summary has to end with it.
fn jump_warnings(tab: BrowserTab) -> List<Text> {
  var warnings = List<Text>()
  for i in 0..tab.count(css("[role=tab]")) {
    under_total = tab.texts(css(".is-total td:nth-child({i + 2}) .warning p"))
    tab.click(css("[role=tab]:nth-child({i + 1})"))
    expect summary_warnings(tab).filter(it => not it.starts_with("Not counted")) == under_total
    warnings.push(under_total.join(" "))
  }

  warnings
}

test "an offer just over a jump is told what the jump would leave" {
  tab = open_with(city_sale())
  expect total_figures(tab) == ["$170,000.00", "$168,810.75", "$177,232.50"]
  expect jump_warnings(tab) == ["", "$500,000 would leave $1,189.25 more.", ""]

  tab.click("Adams $170,000.00")
  tab.type("Sale price", "500,000.01")
  expect sheet_row(tab, "City tax")[0] == "−$7,125.00"
  expect jump_warnings(tab)[0] == "$500,000 would leave $2,124.99 more."
}

test "a tax by slices has no jump to warn of" {
  var sale = city_sale()
  sale.home.costs[1].basis = :by_bands(two_bands(1, 500_000, 1.425, :slice))
  expect open_with(sale).count(css(".warning")) == 0
}

test "a minimum changes what a jump would leave, and a maximum can flatten it" {
  var sale = city_sale()
  sale.home.costs[0].minimum = 12_525
  sale.home.costs[1].maximum = 7200
  tab = open_with(sale)
  expect jump_warnings(tab) == ["", "$500,000 would leave $1,164.25 more.", ""]
  tab.click("Edit City tax")
  tab.type("Maximum", "5,000")
  tab.click("Save")
  expect tab.count(css(".warning")) == 0
}

fn county_sale() -> Sale {
  var sale = city_sale()
  tax = two_bands(0, 505_000, 1, :whole_price)
  sale.home.costs.push(Cost { id: 3, name: "County tax", kind: :fee, basis: :by_bands(tax) })
  sale
}

test "of two jumps, just the one that leaves the most is named" {
  tab = open_with(county_sale())
  expect total_figures(tab)[2] == "$172,132.50"
  expect jump_warnings(tab)[2] == "$505,000 would leave $421.25 more."
  tab.click("Clark $172,132.50")
  tab.type("Sale price", "506,000")
  expect jump_warnings(tab)[2] == "$505,000 would leave $4,124.25 more."
}

test "the warnings about jumps come after those about bills" {
  var sale = city_sale()
  sale.home.bills = [Bill { ..summer_sale().home.bills[0], first_day: day("2027-08-01") }]
  tab = open_with(sale)
  tab.click("Baker $168,810.75")
  bill_warning = "Not counted: any Property tax before Aug 1, 2027."
  expect summary_warnings(tab) == [bill_warning, "$500,000 would leave $1,189.25 more."]
  expect price_warnings(tab, 1) == [bill_warning, city_miss]
}

// Returns the suggested price and then its warnings, which have to be the same for all three
// offers.
fn suggestion(tab: BrowserTab) -> List<Text> {
  cards = List.filled_by(
    3,
    i => tab.texts(css(".goal li:nth-child({i + 1}) strong")) + price_warnings(tab, i),
  )
  expect cards[1] == cards[0] and cards[2] == cards[0]
  cards[0]
}

test "a suggested price says where a higher one misses the goal again" {
  tab = open_with(city_sale())
  expect suggestion(tab) == ["$499,000", city_miss]
  tab.type("Seller's goal", "170,000")
  expect suggestion(tab)
    == ["$500,000", "Just over $500,000, the goal is missed again until $502,300."]
  tab.type("Seller's goal", "170,000.01")
  expect suggestion(tab) == ["$502,300"]
  tab.type("Seller's goal", "167,000")
  expect suggestion(tab) == ["$496,900"]
  tab.type("Seller's goal", "169,000")
  tab.type("In steps of", "$1,000")
  expect suggestion(tab)
    == ["$499,000", "Just over $500,000, the goal is missed again until $502,000."]
}

test "each jump that misses the goal gets a sentence, lowest first" {
  var sale = county_sale()
  if each(false, true) { sale.home.costs.reverse() }
  expect suggestion(open_with(sale))
    == ["$499,000", city_miss, "Just over $505,000, the goal is missed again until $506,700."]
}

test "a miss may never end, and an offer with no suggested price has no warning there" {
  var sale = Sale { ..city_sale(), goal: 900_000_000 }
  sale.home.costs[1].basis = :by_bands(two_bands(0, 950_000_000, 10, :whole_price))
  sale.offers[1].buyer_agent = 4
  sale.offers[2].buyer_agent = 80
  tab = open_with(sale)
  expect tab.texts(css(".goal strong")) == ["$947,684,300"]
  expect tab.texts(css(".goal .warning p")) == ["Just over $950,000,000, the goal is missed again."]
}

test "both warnings count help by percentage at the prices that they name" {
  var sale = Sale { ..city_sale(), goal: 154_000 }
  for edit offer in sale.offers { offer.closing_help = :percent(3) }
  tab = open_with(sale)
  expect jump_warnings(tab) == ["", "$500,000 would leave $1,219.25 more.", ""]
  expect suggestion(tab) == ["$499,000", city_miss]
}

// The prices are so low that each dollar can be tried. Few prices are near a jump, so the offers
// and the goal are drawn from around the limits, which are all whole numbers of `limit_unit`.
const limit_unit: Usd = 7.50
type Near = Int where 5 <= it <= 10
type LowRate = Int where 0 <= it <= 3
data NearOffer { near: Near, cents_over: u8, buyer_agent: LowRate, credit: u8, help: LowRate? }
type NearOffers = List<NearOffer> where 1 <= it.size <= 3
type DrawnCharges = List<DrawnBands> where it.size <= 2

fn banded_sale(charges: [Bands], offers: NearOffers, goal_near: Near, maximum: u8?) -> Sale {
  var sale = Sale {
    home: Home {
      costs: List.filled_by(charges.size, id => Cost {
        id,
        name: "Tax",
        kind: :fee,
        basis: :by_bands(charges[id]),
      }),
    },
    offers: List.filled_by(offers.size, id => Offer {
      id,
      price: limit_unit * offers[id].near + Usd.units(offers[id].cents_over),
      closing_day: day("2027-07-01"),
      buyer_agent: Rate(offers[id].buyer_agent),
      repair_credit: Usd.units(offers[id].credit),
      closing_help: if offers[id].help is some(rate) { :percent(Rate(rate)) } else { :dollars(0) },
    }),
    step: :dollar,
  }

  sale.home.costs[0].maximum = maximum.map(it => Usd(it))
  sale.goal = kept_at(sale, sale.offers[0], limit_unit * goal_near) - 1
  sale
}

fn kept_at(sale: Sale, offer: Offer, price: Amount) -> Usd {
  sale.home.proceeds(Offer { ..offer, price })
}

fn first_dollar_that_meets(sale: Sale, offer: Offer, from: Int) -> Amount {
  var price: Amount = Usd(from)
  while kept_at(sale, offer, price) < sale.goal { price += 1 }
  price
}

test "each warning about a jump matches trying every price in turn" (
  drawn: DrawnCharges,
  offers: NearOffers,
  goal_near: Near,
  maximum: u8?,
) {
  set_time_limit(5m)
  charges = drawn.map(it => bands_from(it, unit: limit_unit))
    + [two_bands(0, 45, 10, :whole_price), two_bands(1, 52.50, 14, :whole_price)]
  jumps = List.filled_by(55, i => limit_unit * i).filter(price => {
    charges.any(it => it.reach == :whole_price and it.lower.any(band => band.limit == price))
  })

  sale = banded_sale(charges, offers, goal_near, maximum)
  tab = open_with(sale)
  under_totals = jump_warnings(tab)
  for i, offer in sale.offers {
    gains = jumps
      .filter(jump => jump < offer.price)
      .map(jump => (kept_at(sale, offer, jump) - sale.home.proceeds(offer), jump))
    expect under_totals[i] == match gains.max() {
      some((gain, jump)) if gain > 0 => "{short_dollars(jump)} would leave {dollars(gain)} more."
      else => ""
    }

    suggested = first_dollar_that_meets(sale, offer, 0)
    expect tab.texts(css(".goal li:nth-child({i + 1}) strong")) == [short_dollars(suggested)]
    missed =
      jumps.filter(jump => jump >= suggested and kept_at(sale, offer, jump + 0.01) < sale.goal)
    expect price_warnings(tab, i) == missed.map(jump => {
      until = first_dollar_that_meets(sale, offer, jump.to_int(:down) + 1)
      "Just over {short_dollars(jump)}, the goal is missed again until {short_dollars(until)}."
    })
  }
}
