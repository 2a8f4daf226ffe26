import ./help { Help }
import ./helpers { day, help_sale, largest_loans, small_home, small_offer }

fn small_sale() -> Sale { Sale { home: small_home(), offers: [small_offer()] } }

test "a sale has from one to three offers" {
  var sale = small_sale()
  expect sale.add_offer(small_offer()) == 1
  expect sale.add_offer(small_offer()) == 2
  expect sale.add_offer(small_offer()) is none
  for id in [1, 1, 7, 2] { sale.remove_offer(id) }
  expect sale.offers.map(offer => offer.id) == [2]
}

test "changing one offer's help leaves the others as they were" (help: Help) {
  var sale = help_sale()
  sale.change_offer(2, it => it.closing_help = help)
  sale.change_offer(3, it => it.closing_help = :dollars(1))
  expect sale.offers.map(offer => offer.closing_help) == [:percent(3), help]
  expect sale.home.proceeds(sale.offers[0]) == 123_540
}

test "saving replaces an entry in its place, or adds a new one at the end" {
  var sale = small_sale()
  agent = small_home().costs[1]
  expect sale.save(:cost(Cost { ..agent, name: "Broker" }), seen: :cost(agent)) is :done
  expect sale.save(:cost(Cost { ..agent, id: 4, name: "Referral" })) is :done
  expect sale.remove(:cost(small_home().costs[0])) is :done
  expect sale.home.costs.map(cost => "{cost.id} {cost.name}")
    == ["2 Broker", "3 Title", "4 Referral"]
}

test "a sale reads back after any changes" (changes: List<(Entry, Bool)>) {
  var sale = small_sale()
  for (entry, is_saved) in changes {
    if is_saved {
      expect sale.save(entry, seen: sale.version_of(entry)) is :done
    } else if sale.version_of(entry) is some(line) {
      expect sale.remove(line) is :done
    } else {
      expect sale.remove(entry) is :gone
    }
  }

  expect Sale.read(json.encode(sale)) == sale
}

test "a sale that breaks the rules isn't read" {
  text = json.encode(small_sale())
  expect Sale.read(text.replace(`"id":2`, `"id":1`)) is none
  expect Sale.read(text.replace("300000.00", "-1")) is none
  expect Sale.read(text.replace("2027-03-22", "9999-03-22")) is none
}

test "a sale isn't read if an offer, a loan or a bill comes twice" {
  home = small_home()
  sale = each(
    Sale { home, offers: [small_offer(), small_offer()] },
    Sale { ..small_sale(), home: Home { ..home, loans: home.loans + home.loans } },
    Sale { ..small_sale(), home: Home { ..home, bills: home.bills + home.bills } },
  )
  expect Sale.read(json.encode(sale)) is none
}

test "a sale is read with up to three offers" {
  count = each(0..=4)
  offers = List.filled_by(count, id => `{"price":1,"closing_day":"2027-03-22","id":` + "{id}" + `}`)
  expect (Sale.read(`{"offers":[` + offers.join(",") + `]}`) is not none) == (1 <= count <= 3)
}

test "a sale whose total could overflow isn't read" {
  sale = Sale { home: Home { loans: largest_loans(each(2465, 2600)) }, offers: [small_offer()] }
  expect Sale.read(json.encode(sale)) is none
}

test "the largest sale can be worked out, and takes another loan only in place of one" {
  offer = Offer { id: 1, price: 0, closing_day: day("2099-12-31") }
  loans = largest_loans(2465)
  var sale = Sale { home: Home { loans: loans[1..] }, offers: [offer] }
  expect Sale.read(json.encode(sale)) == sale
  expect sale.home.proceeds(offer) == -89_997_600_000_000_000
  expect goal.price_for(sale.home, offer, money.max_amount, :thousand) == :out_of_reach
  expect sale.save(:loan(loans[0])) is :too_large and sale.home.loans.size == 2464
  expect sale.remove(:loan(loans[1])) is :done
  expect sale.save(:loan(loans[0])) is :done
}
