import ./helpers { day, small_home, small_offer }

fn amounts(offer: Offer) -> List<List<Usd>> {
  lines = itemize(small_home(), offer)
  Section.all.map(section => {
    lines.filter(line => line.item.section() == section).map(line => line.amount)
  })
}

test "each line of a sale that was worked out by hand" {
  expect amounts(small_offer())
    == [[300_000], [-100_420], [-9000, -6000], [-3000, -900], [-1500, -700], [-800, 100]]
  expect small_home().proceeds(small_offer()) == 177_780
}

test "the lines follow the price and the closing day" {
  offer = Offer { ..small_offer(), price: 310_100, closing_day: day("2027-04-04") }
  expect amounts(offer)
    == [[310_100], [-100_680], [-9303, -6202], [-3105, -900], [-1500, -700], [-930, -31]]
}

test "a seller who owes more than the price has negative proceeds" {
  expect small_home().proceeds(Offer { ..small_offer(), price: 100_000 }) == -10_220
}
