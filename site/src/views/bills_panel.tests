import test_tabs { css, open_tab }
import ../page_helpers { kept, open_with, sheet_row }
import ../rules/bills { Cycle }
import ../rules/helpers { day, plain_sale, small_home }
import ../rules/home { Home }
import ../rules/offer { Offer }
import ../rules/sale { Sale }

with test_tabs

test "each bill shows its days, its parts and who owes whom" {
  tab = open_tab("/")
  expect tab.texts(css(".bills h3, .strip small, .shares")) == [
    "Property tax The seller owes the buyer $1,967.67",
    "Jan 1, 2027 to Dec 31, 2027 · $6,840.00 · unpaid, so the buyer will pay it",
    "Seller: 105 days, $1,967.67 Buyer: 260 days, $4,872.33",
    "HOA dues The buyer owes the seller $91.01",
    "Feb 1, 2027 to Apr 30, 2027 · $540.00 · prepaid by the seller",
    "Seller: 74 days, $448.99 Buyer: 15 days, $91.01",
  ]
  seller = tab.bounding_boxes(css(".bar .seller"))[0].width
  buyer = tab.bounding_boxes(css(".bar .buyer"))[0].width
  expect (365.0 * seller / (seller + buyer)).round() == 105.0
}

test "an offer that closes after the prepaid dues end owes on the next bill" {
  tab = open_tab("/")
  tab.click("Lindqvist $214,306.05")
  expect tab.is_visible("The seller owes the buyer $105.65")
  expect tab.texts(css(".shares"))[1..] == [
    "Seller: 89 days, $540.00 Buyer: 0 days, $0.00",
    "Seller: 18 days, $105.65 Buyer: 74 days, $434.35",
  ]
}

test "giving the seller the closing day moves one day of each bill" {
  tab = open_tab("/")
  tab.type("The closing day belongs to", "The seller")
  expect tab.is_visible("Seller: 106 days, $1,986.41") and kept(tab) == "$218,873.16"
  expect tab.texts(css(".page > footer"))[0].starts_with("The closing day is the seller's.")
}

test "a closing that's far off, or before a bill starts, is explained" {
  tab = open_tab("/")
  tab.type("Closing day", "2028-03-01")
  expect tab.texts(css("article p"))
    == ["The next 3 bills are all the seller's. The seller owes the buyer $1,620.00 for those."]
  expect tab.texts(css("article:last-child .strip")) == [
    "Feb 1, 2027 to Apr 30, 2027 · $540.00 · prepaid by the seller Seller: 89 days, $540.00 Buyer: 0 days, $0.00",
    "Feb 1, 2028 to Apr 30, 2028 · $540.00 · unpaid, so the buyer will pay it Seller: 29 days, $174.00 Buyer: 61 days, $366.00",
  ]
  tab.type("Closing day", "2027-01-01")
  expect tab.texts(css(".bills h3, article p")) == [
    "Property tax Nothing is owed",
    "HOA dues The buyer owes the seller $540.00",
    "The closing comes before this bill starts. Any earlier bill isn't counted.",
  ]
}

test "four bills each get a strip, and of five the middle three are summed up" {
  tab = open_with(plain_sale())
  tab.click("Add a bill")
  tab.type("Name", "Dues")
  tab.type("Amount of one bill", "310")
  tab.type("It comes", "Every month")
  tab.type("First day it covers", "2027-04-01")
  tab.click("Save")
  expect sheet_row(tab, "Dues")[0] == "−$1,070.00 seller owes 105 days"
  expect tab.count(css(".strip")) == 4 and tab.count(css("article p")) == 0

  tab.click("Edit Dues")
  tab.type("First day it covers", "2027-03-01")
  tab.click("Save")
  expect sheet_row(tab, "Dues")[0] == "−$1,380.00 seller owes 136 days"
  expect tab.count(css(".strip")) == 2
  expect tab.texts(css(".strip + p:has(+ .strip)"))
    == ["The next 3 bills are all the seller's. The seller owes the buyer $930.00 for those."]
}

test "a bill that starts on the buyer's first day gets no warning" {
  tab = open_tab("/")
  tab.type("Closing day", "2027-01-31")
  expect tab.count(css("article p")) == 1
  tab.type("The closing day belongs to", "The seller")
  expect tab.count(css("article p")) == 0
}

test "dues that charge the seller aren't just called prepaid" {
  tab = open_tab("/")
  expect sheet_row(tab, "HOA dues")[1] == "−$105.65 seller owes 18 days"
  expect tab.is_visible("$540 every quarter, prepaid through Apr 30, 2027")
}

test "the day that a bill is called prepaid through is the last that costs the seller nothing" {
  (cycle, last_day, text) = each(
    (Cycle.monthly, "2027-03-31", "month, prepaid through Mar 31, 2027"),
    (Cycle.quarterly, "2027-05-31", "quarter, prepaid through May 31, 2027"),
    (Cycle.half_yearly, "2027-08-31", "six months, prepaid through Aug 31, 2027"),
    (Cycle.yearly, "2028-02-29", "year, prepaid through Feb 29, 2028"),
  )
  dues = Bill { ..small_home().bills[1], term: :repeats(cycle) }
  tab = open_with(Sale {
    home: Home {
      bills: [dues, Bill { ..dues, id: 1, name: "Kept up", payment: :kept_up }],
      closing_day_owner: :seller,
    },
    offers: List.filled_by(2, id => Offer {
      id,
      price: 1,
      closing_day: day(last_day).plus_days(id) else panic("that's a date"),
    }),
  })

  expect tab.is_visible("$310 every {text}")
  expect sheet_row(tab, "Dues").map(cell => cell.contains("seller owes")) == [false, true]
  expect tab.count(css(".sheet small"), showing: "prepaid through closing") == 1
  expect not sheet_row(tab, "Kept up").any(cell => cell.contains("seller owes"))
}
