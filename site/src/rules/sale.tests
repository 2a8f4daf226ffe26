import ./helpers { small_home, small_offer }

fn small_sale() -> Sale { Sale { home: small_home(), offers: [small_offer()] } }

test "a sale has from one to three offers" {
  var sale = small_sale()
  expect sale.add_offer(small_offer()) == 1
  expect sale.add_offer(small_offer()) == 2
  expect sale.add_offer(small_offer()) is none
  for id in [1, 1, 7, 2] { sale.remove_offer(id) }
  expect sale.offers.map(offer => offer.id) == [2]
}

test "saving replaces an entry in its place, or adds a new one at the end" {
  var sale = small_sale()
  agent = small_home().costs[1]
  sale.save(:cost(Cost { ..agent, name: "Broker" }))
  sale.save(:cost(Cost { ..agent, id: 4, name: "Referral" }))
  sale.remove(:cost(small_home().costs[0]))
  expect sale.home.costs.map(cost => "{cost.id} {cost.name}")
    == ["2 Broker", "3 Title", "4 Referral"]
}

test "a sale reads back after any changes" (changes: List<(Entry, Bool)>) {
  var sale = small_sale()
  for (entry, is_saved) in changes {
    if is_saved { sale.save(entry) } else { sale.remove(entry) }
  }

  expect Sale.read(json.encode(sale)) == sale
}

test "a sale that breaks the rules isn't read" {
  text = json.encode(small_sale())
  expect Sale.read(text.replace(`"id":2`, `"id":1`)) is none
  expect Sale.read(text.replace("300000.00", "-1")) is none
  expect Sale.read(text.replace("2027-03-22", "9999-03-22")) is none
}
