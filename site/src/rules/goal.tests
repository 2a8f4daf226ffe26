import ./bands { Reach }
import ./costs { Basis, Cost }
import ./helpers { DrawnBands, bands_from, day, small_home, small_offer, two_bands }
import ./money { Percent }

fn home_with(bases: [Basis]) -> Home {
  Home { costs: bases.map(basis => Cost { id: 1, name: "Fee", kind: :fee, basis }) }
}

fn bare_offer() -> Offer { Offer { id: 1, price: 0, closing_day: day("2027-03-22") } }

test "a goal leads back to the price that yields it" {
  expect price_for(small_home(), small_offer(), 177_780, :dollar) == :price(300_000)
  expect price_for(small_home(), small_offer(), 177_780.01, :dollar) == :price(300_006)
  expect price_for(small_home(), small_offer(), 177_780.01, :hundred) == :price(300_100)
  expect price_for(small_home(), small_offer(), 177_780.01, :thousand) == :price(301_000)
}

test "a goal can be out of reach" {
  expect price_for(Home {}, bare_offer(), max_amount, :dollar) == :price(max_amount)
  expect price_for(home_with([:flat(0.01)]), bare_offer(), max_amount, :dollar) == :out_of_reach
}

test "costs can take up to 90% of the price" {
  expect price_for(home_with([:percent(90)]), bare_offer(), 1000, :dollar) == :price(10_000)
  expect price_for(home_with([:percent(50), :percent(50)]), bare_offer(), 1, :dollar)
    == :costs_too_high
}

test "a charge by bands counts toward that 90% at its highest rate, however narrow its band" {
  (first, last) = each<(Percent, Percent)>((85, 1), (1, 85))
  reach = if first < last { each(Reach.all) } else { Reach.slice }
  limit: Amount = if first < last { 999_999_999 } else { 1 }
  tax = Basis.by_bands(two_bands(first, limit, last, reach))
  expect price_for(home_with([tax, :percent(5)]), bare_offer(), 1000, :hundred) == :price(1100)
  expect price_for(home_with([tax, :percent(5.0001)]), bare_offer(), 1000, :hundred)
    == :costs_too_high
}

test "a maximum doesn't lower what a charge counts for, and a minimum can raise it" {
  var home = home_with([each<Basis>(:percent(91), :per_bracket(91, :hundred))])
  home.costs[0].maximum = 1
  expect price_for(home, bare_offer(), 1000, :dollar) == :costs_too_high

  home = home_with([:percent(1)])
  home.costs[0].minimum = 900_000_000
  expect price_for(home, bare_offer(), 1000, :dollar) == :price(900_001_000)
  home.costs[0].minimum = 900_000_000.01
  expect price_for(home, bare_offer(), 1000, :dollar) == :costs_too_high
}

test "the answer matches trying every price in turn" (goal: u8, percent: u8, stamp: u8) {
  home = home_with([
    :percent(money.Rate.units(Int(percent) * 1111)),
    :per_bracket(Usd.units(Int(stamp) * 13), :hundred),
  ])
  var price: Amount = 0
  while home.proceeds(Offer { ..bare_offer(), price }) < Usd(goal) { price += 1 }
  expect price_for(home, bare_offer(), Usd(goal), :dollar) == :price(price)
}

test "the answer matches trying every price in turn, whatever the bands" (
  goal: u8,
  drawn: (DrawnBands, DrawnBands),
) {
  home =
    home_with([:by_bands(bands_from(drawn.0, unit: 10)), :by_bands(bands_from(drawn.1, unit: 7.5))])
  var price: Amount = 0
  while home.proceeds(Offer { ..bare_offer(), price }) < Usd(goal) { price += 1 }
  expect price_for(home, bare_offer(), Usd(goal), :dollar) == :price(price)
}

test "a miss begins only if a cent over the jump falls short, and ends at a round price" {
  home = home_with([:by_bands(two_bands(0, 999.99, 10, :whole_price))])
  expect misses_from(home, bare_offer(), 900, :dollar, 900).is_empty()
  expect misses_from(home, bare_offer(), 900.01, :dollar, 901)
    == [Miss { jump: 999.99, until: 1001 }]
  expect misses_from(home, bare_offer(), 900.01, :hundred, 1100).is_empty()
}

test "a miss can last to the highest price, or past it" {
  home = home_with([:by_bands(two_bands(0, 999_999_999.99, 10, :whole_price))])
  expect misses_from(home, bare_offer(), 900_000_000.01, :dollar, 900_000_001)
    == [Miss { jump: 999_999_999.99, until: none }]

  earlier = home_with([:by_bands(two_bands(0, 900_000_000, 10, :whole_price))])
  expect misses_from(earlier, bare_offer(), 900_000_000, :thousand, 900_000_000)
    == [Miss { jump: 900_000_000, until: max_amount }]
}

test "misses that overlap end together, but one that begins where another ends doesn't" {
  (second, ends) = each<(Limit, List<Amount?>)>((999.99, [1125, 1125]), (1000, [1000, 1125]))
  home = home_with([
    :by_bands(two_bands(0, 900, 10, :whole_price)),
    :by_bands(two_bands(0, second, 10, :whole_price)),
  ])

  expect misses_from(home, bare_offer(), 900, :dollar, 900).map(miss => miss.until) == ends
}

fn offer_with_help(percent: Percent) -> Offer {
  Offer { ..bare_offer(), buyer_agent: 2.5, closing_help: :percent(percent) }
}

test "help doesn't count toward the 90%, and a price is found however little each dollar leaves" {
  home = home_with([:percent(2.5)])
  expect price_for(home, offer_with_help(90), 1000, :dollar) == :price(20_000)
  expect price_for(home, offer_with_help(94.9999), 1000, :hundred) == :price(999_995_100)
  expect price_for(home, offer_with_help(94.9999), 1000.01, :hundred) == :out_of_reach
}

test "help that takes all that's left gets a prompt answer, even for a goal of a cent" {
  (basis, percent) = each<(Basis, Percent)>(
    (:percent(2.5), 95),
    (:percent(2.5), 100),
    (:per_bracket(2.50, :five_hundred), 97),
    (:by_bands(two_bands(2.5, 500_000, 2.5, :whole_price)), 95),
    (:by_bands(two_bands(2.5, 500_000, 3, :slice)), 95),
  )
  expect price_for(home_with([basis]), offer_with_help(percent), 0.01, :dollar) == :out_of_reach
  expect price_for(home_with([basis]), offer_with_help(percent), 0, :dollar) == :price(0)
}

test "a maximum or a cheaper slice can bring a goal back in reach, at a very high price" {
  var home = home_with([:by_bands(two_bands(2.5, 800_000_000, 0, :slice))])
  if each(false, true) {
    home.costs[0] = Cost { ..home.costs[0], basis: :percent(2.5), maximum: 20_000_000 }
  }

  expect price_for(home, offer_with_help(95), 1, :dollar) == :price(800_000_040)
}

test "a miss that help makes endless gets a prompt answer" {
  home = home_with([:by_bands(two_bands(0, 1000, 2.5, :whole_price))])
  expect misses_from(home, offer_with_help(95), 1, :dollar, 40)
    == [Miss { jump: 1000, until: none }]
}

type Hundredths = Int where 0 <= it <= 255

test "with steep help, the answer matches trying every price in turn" (
  goal: u8,
  drawn: DrawnBands,
  stamp: u8,
  bounds: (u8, u8?),
  spare: Hundredths,
) {
  bands = bands_from(drawn, unit: 7500)
  var home =
    home_with([:by_bands(bands), :per_bracket(Usd.units(stamp), :thousand), :percent(1.0001)])
  home.costs[2].minimum = Usd(bounds.0) * 5
  home.costs[2].maximum = bounds.1.map(more => Usd(bounds.0) * 5 + Usd(more) * 10)

  // Where the bands are at their highest rate, under 3% of each further dollar is left.
  offer = offer_with_help(96.2 - bands.highest_rate() - money.Rate.units(spare * 100))
  wanted = Usd(goal) * 10
  var price: Amount = 0
  while home.proceeds(Offer { ..offer, price }) < wanted { price += 1000 }
  expect price_for(home, offer, wanted, :thousand) == :price(price)
}
