import ./bands { Reach }
import ./helpers { day, two_bands }
import ./money { Percent }

fn tax(rate: Percent, limit: Limit, top_rate: Percent, reach: Reach = :whole_price) -> Cost {
  Cost { id: 1, name: "Tax", kind: :fee, basis: :by_bands(two_bands(rate, limit, top_rate, reach)) }
}

fn offer_of(price: Amount) -> Offer { Offer { id: 1, price, closing_day: day("2027-07-15") } }

test "charges that share a limit make one jump, and slices make none" {
  costs: List<Cost> = [
    tax(0, 900, 1),
    tax(0, 700, 1, reach: :slice),
    tax(1, 500, 1),
    tax(2, 900, 3),
  ]
  expect jumps_of(Home { costs }) == [500, 900]
}

test "a jump is named just while it leaves more" {
  home = Home { costs: [tax(0, 900, 10)] }
  expect better_price(home, offer_of(900)) is none
  expect better_price(home, offer_of(900.01)) == BetterPrice { price: 900, gain: 89.99 }
  expect better_price(home, offer_of(999.99)) == BetterPrice { price: 900, gain: 0.01 }
  expect better_price(home, offer_of(1000)) is none
}

test "the jump that leaves the most is named, and the highest of any that tie" {
  (second, named) = each<(Limit, Amount)>((999.99, 900), (1000, 1000), (1000.01, 1000.01))
  home = Home { costs: [tax(0, second, 20), tax(0, 900, 10)] }
  expect better_price(home, offer_of(1100))?.price == named
}
